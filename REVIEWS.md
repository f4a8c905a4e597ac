# Reviews
Still open: bug 3 of the first review, and bugs 4 to 7 of the second. The other bugs are fixed, and the owner has settled the questions as the app stands.

## January 8, 2027, at 832c669
Three bugs. None loses data, shows someone what isn't theirs, or puts a night at the wrong home.

**Tried on the built server:** 32 random negotiations, with about 1,800 proposals of every kind, against a separate model of the nights and the figures. Each "Accept all" was sent three times at once, and the server was killed and restarted between some rounds. Also a stranger, extreme dates and ids, odd addresses and zones, a mail relay that refuses or defers some recipients, and the longest stay that rule 17 allows.

**Tried on the page, in scenes:** Back, a reload and an outage on "Review all" and in the holiday editor, a press that arrives after midnight, a proposal that ends while it's being edited, and long unbroken text on a phone. I didn't try other browser languages, a clock that's set back, or a month's growth of history.

Unless it says otherwise, today is March 1, 2027, and the pattern is alternate weeks from then, with Ann's first.

### Bugs
1. **Anyone with two accounts can hold up other families' saves for 10 seconds a press, as often as they like.** It takes deliberate input, but all of it fits one day's limits.
   - **Input,** on the built server on January 8, 2027. Agree a 4-week pattern from January 11, in which Bo has only the Wednesday of the third week. Agree 59 yearly holidays of one night with Ann: the first, second, third, fourth and last Wednesday of each month, apart from February's last. January's begin in 2028, and the rest in 2027. Bo then proposes 18 yearly holidays of one night with Ann, from March 1 to 18, 2028. Ann opens "Review all" and presses "Accept all", while another family proposes a pattern.
   - **Right:** one calendar doesn't stop the others. That save takes 3 ms by itself, and the worst that README.md gives is "150 ms or more", after hundreds of swaps.
   - **Seen:** the list took 10 seconds, the press took 10 more, and the other family's save waited 9.8 to 10 seconds each time. Their reads weren't held up. The press with the true figures was refused with "this needs more CPU time than a request's limit of 10000 ms". Sent with altered figures, it agrees nothing, so it can be repeated, and no daily limit counts it.

2. **A pattern cancels an agreed one without saying so, if both start on the same night.**
   - **Input:** 3-4-4-3 is agreed from June 7. Ann proposes 2-2-3, also from June 7, and Bo opens it.
   - **Right:** "This cancels the pattern that was agreed to start on Jun 7." NOTES.md says that a pattern's proposal "names each one that would never start".
   - **Seen:** no warning. Bo accepts, and 3-4-4-3 is gone. The same proposal from June 6 does get the warning.

3. **After Back, the list on "Review all" can grow on the screen without the next press being stopped.** This was in the simulated browser.
   - **Input:** Ann proposes Christmas, and giving Bo March 16. Bo opens "Review all", and follows the link to Christmas. Ann proposes Summer. Bo's connection drops, he presses Back, and sees the two. The connection returns, and the list becomes three. Twenty seconds after it returned, he presses "Accept all".
   - **Right:** that press is stopped. NOTES.md says "If the list changes while it's on the screen, the next press is stopped once", and it is when he hasn't used Back.
   - **Seen:** "3 proposals were agreed", including Summer, which he may never have noticed. With a good connection, Back shows all three at once, and the press isn't stopped then either.

### For the owner to decide
These match what README.md or NOTES.md says, but could hurt or mislead someone.
- **Should a clash after a holiday's fourth turn get a warning?** Mother's Day, the second Sunday of May, is agreed with Ann. A birthday with Bo, yearly from May 11, 2027, carries no warning, and takes Mother's Day 2031 from her.
- **Should a parent be able to take a name that looks like the other's?** Bo renames himself "Аnn", with a Cyrillic А. Cy then reads "Tonight with Ann. Next handover: Mon, Mar 8, to Аnn", and Ann can't undo it.
- **Is rule 17 the rule that you meant?** The ticket says to refuse "what would leave a home with no night for 40 years". The rule looks only at the 40 years that begin four years on. Bug 1's holidays were all accepted, and leave Bo with no night from January 28, 2027 until February 29, 2068.
- **Should a list of dates give both years too?** A swap of December 24, 2027 and January 3, 2028 reads "Dec 24 and Jan 3, 2028 to Bo". It isn't a span, but it misleads just as the ticket's example did.
- **Should a swap's new number count as a changed warning?** Ann proposes giving Bo March 16, giving him July 20, and then Summer, which is listed with "Swap 2 keeps Jul 20 with Bo". She withdraws the first just as he presses. Summer is passed over, although all that has changed for it is that the other swap is now Swap 1.

## January 8, 2027, second review, at ee62565
Seven bugs, all in the editors or the parents' names. None loses saved data, shows someone what isn't theirs, or changes a night without both parents. The code is the same as in the review above, so its findings stand, and I didn't repeat them.

**Tried in Chromium, against the built server:** all four editors with Back and a reload, both parents changing the settings at once, a session that ends under an editor, seven browser languages, old names for time zones, a 360-pixel phone, the printed year, and "Accept all" on 20 patterns with 181 warnings each. **In scenes:** an editor that's open over midnight, lost replies to a suggested change, and a clock that's set forward or back.

**Tried on the built server:** 20 odd email addresses, a second server on the same data, and a journal that's cut short, damaged or missing, each of which stops it from starting and says why. A copy with only the daily limit raised took over four months' worth of the largest proposals (23 MB). Its saves then took 130 ms, and the Proposals screen 2.4 seconds. I didn't try Safari, Firefox, `out/backup` or data from an earlier version.

In Chromium, today is January 8, 2027, and the pattern is alternate weeks from January 4, with Ann's first. In scenes, it's alternate weeks from March 1, 2027, with Ann's first.

### Bugs
1. **The editor for an ending moves the parent's choice to an earlier turn without saying so.** Seen in a scene and in Chromium.
   - **Input:** Christmas is agreed, 3 nights yearly from December 24, 2027, alternating, with Bo first. Ann proposes ending it from 2028, presses "Suggest a change" on that, and types the note "from next year". Meanwhile Bo accepts the original. Ann presses "Send to Bo".
   - **Right:** she's told that the turn she chose has gone, and nothing is sent until she chooses another, as the swap's editor does for a night that has moved.
   - **Seen:** the choice jumps from 2028 to 2027. The only notice is that Bo accepted the earlier proposal. He's sent "End Christmas from Dec 24", with her note, which asks him to give up this year's Christmas. The same happens, with no notice at all, if she came by "Propose ending" and chose 2028 herself.

2. **The pattern's editor exchanges the two homes by itself at midnight on Sunday.** Seen in a scene.
   - **Input:** at 23:50 on Sunday, March 7, Ann opens "Propose a pattern", and leaves its nights and date as they are for 15 minutes.
   - **Right:** it still shows the present pattern, either from March 8 as it did, or from March 15.
   - **Seen:** at first it begins on March 8 with Bo's week, and every figure says "No change". After midnight it still begins on March 8, but all 14 nights are at the other home. It does warn of the 14 nights away from Bo that this makes.

3. **One parent can turn sentences on the other's screens backwards, numbers and all.** It takes deliberate input. Seen in Chromium.
   - **Input:** Bo proposes January 19 to Bo and February 12 to Ann. He then saves his name as "Bo" followed by U+202E, the right-to-left override.
   - **Right:** the name is refused, or affects nothing around it. Ann can't undo a rename.
   - **Seen:** her month says "Next handover: Mon, Jan 11, to Bosthgin 7 rof", and lists the swap as "Jan 19 to BonnA ot 21 beF ;". A holiday's name does the same, so that 12 nights read as 21. An honest name in Hebrew has a milder effect: "פסח" is drawn between the number and the word in "8 nights".

4. **A parent can take the other's name by adding a blank character.** It takes deliberate input, but no lookalike letter. Seen in Chromium.
   - **Input:** Bo saves his name as "Ann" followed by U+2800, the blank Braille cell.
   - **Right:** it's refused. NOTES.md says that the names "have to differ by more than case, spaces and invisible characters".
   - **Seen:** it's saved. Cy's month has "Ann" on every night, and says "Proposed by Ann, and accepted by Ann".

5. **A reload loses an unsent holiday if the account menu has been opened.** Seen in Chromium.
   - **Input:** Ann fills in Christmas in "Propose a holiday", opens the account menu, closes it with Escape, and reloads.
   - **Right:** it's back, as it is when she hasn't opened the menu. NOTES.md says "An unsent holiday comes back too".
   - **Seen:** every field is reset, with no notice. If she had typed a note, only that is quoted.

6. **Going back to an unsent pattern can give it another draft's first night.** Seen in Chromium.
   - **Input:** Ann opens "Propose a pattern" and enters June 7. She presses "Pattern", opens the editor again and enters September 13. She then goes back two entries at once, as the Back button's list does.
   - **Right:** June 7, which is what the address says. NOTES.md says that Back brings an unsent pattern back.
   - **Seen:** the field says September 13, and the figures are counted from then.

7. **The first Save is refused if a time zone is typed in full.** Seen in Chromium.
   - **Input:** on the People screen, Bo types "Europe/Paris" without picking it from the list, waits two seconds, and presses "Save".
   - **Right:** it's saved, as it is when he picks it from the list.
   - **Seen:** "This form hasn't finished loading. Please try again." A second press works.

### For the owner to decide
- **Should a parent be told that a suggested change declined their proposal?** Bo answers Ann's swap with "Suggest a change". Her only mail says "has sent you a proposal. Nothing changes unless you accept it", and the screen that it links to doesn't mention hers. She finds that it was declined only in the history.
- **Should a reply that's too long be refused, as a note is?** Paste 490 characters and then " but only if you drive" into the reply, and accept. The browser cuts it at 500 with no message, so the history keeps "… but only" for good.
- **Should there be a way back from a clock that was set ahead?** With the server's clock 20 days fast, Ann saves the children's names. After it's corrected and the server is restarted, the calendar stays on March 21 though it's March 1, and refuses a swap of March 3 as past. Nobody can undo that. README.md warns only of a clock that's set back, which did what it says.
- **Should the year say whose night it is by more than a tint?** It has a "Print" button, but in black and white the two homes' pattern nights are nearly the same pale gray, and neither matches its dot in the key.
