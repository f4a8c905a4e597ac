# Reviews

## January 8, 2027, at 832c669
Three bugs. None loses data, shows someone what isn't theirs, or puts a night at the wrong home.

**Tried on the built server:** 32 random negotiations, with about 1,800 proposals of every kind, against a separate model of the nights and the figures. Each "Accept all" was sent three times at once, and the server was killed and restarted between some rounds. Also a stranger, extreme dates and ids, odd addresses and zones, a mail relay that refuses or defers some recipients, and the longest stay that rule 17 allows.

**Tried on the page, in scenes:** Back, a reload and an outage on "Review all" and in the holiday editor, a press that arrives after midnight, a proposal that ends while it's being edited, and long unbroken text on a phone. I didn't try other browser languages, a clock that's set back, or a month's growth of history.

Unless it says otherwise, today is March 1, 2027, and the pattern is alternate weeks from then, with Ann's first.

### Bugs
1. **Anyone with two accounts can hold up other families' saves for 10 seconds a press, as often as they like.** It takes deliberate input, but all of it fits one day's limits.
   - **Input,** on the built server on January 8, 2027. Agree a 4-week pattern from January 11, in which Bo has only the Wednesday of the third week. Agree 59 yearly holidays of one night with Ann: the first, second, third, fourth and last Wednesday of each month, apart from February's last. January's begin in 2028, and the rest in 2027. Bo then proposes 18 yearly holidays of one night with Ann, from March 1 to 18, 2028. Ann opens "Review all" and presses "Accept all", while another family proposes a pattern.
   - **Right:** one calendar doesn't stop the others. That save takes 3 ms by itself, and the worst that README.md gives is "150 ms or more", after hundreds of swaps.
   - **Seen:** the list took 10 seconds, the press took 10 more, and the other family's save waited 9.8 to 10 seconds each time. Their reads weren't held up. The press with the true figures was refused with "this needs more CPU time than a request's limit of 10000 ms". Sent with altered figures, it agrees nothing, so it can be repeated, and no daily limit counts it.

2. **A pattern cancels an agreed one without saying so, if both start on the same night.**
   - **Input:** 3-4-4-3 is agreed from June 7. Ann proposes 2-2-3, also from June 7, and Bo opens it.
   - **Right:** "This cancels the pattern that was agreed to start on Jun 7." NOTES.md says that a pattern's proposal "names each one that would never start".
   - **Seen:** no warning. Bo accepts, and 3-4-4-3 is gone. The same proposal from June 6 does get the warning.

3. **After Back, the list on "Review all" can grow on the screen without the next press being stopped.** This was in the simulated browser.
   - **Input:** Ann proposes Christmas, and giving Bo March 16. Bo opens "Review all", and follows the link to Christmas. Ann proposes Summer. Bo's connection drops, he presses Back, and sees the two. The connection returns, and the list becomes three. Twenty seconds after it returned, he presses "Accept all".
   - **Right:** that press is stopped. NOTES.md says "If the list changes while it's on the screen, the next press is stopped once", and it is when he hasn't used Back.
   - **Seen:** "3 proposals were agreed", including Summer, which he may never have noticed. With a good connection, Back shows all three at once, and the press isn't stopped then either.

### For the owner to decide
These match what README.md or NOTES.md says, but could hurt or mislead someone.
- **Should a clash after a holiday's fourth turn get a warning?** Mother's Day, the second Sunday of May, is agreed with Ann. A birthday with Bo, yearly from May 11, 2027, carries no warning, and takes Mother's Day 2031 from her.
- **Should a parent be able to take a name that looks like the other's?** Bo renames himself "Аnn", with a Cyrillic А. Cy then reads "Tonight with Ann. Next handover: Mon, Mar 8, to Аnn", and Ann can't undo it.
- **Is rule 17 the rule that you meant?** The ticket says to refuse "what would leave a home with no night for 40 years". The rule looks only at the 40 years that begin four years on. Bug 1's holidays were all accepted, and leave Bo with no night from January 28, 2027 until February 29, 2068.
- **Should a list of dates give both years too?** A swap of December 24, 2027 and January 3, 2028 reads "Dec 24 and Jan 3, 2028 to Bo". It isn't a span, but it misleads just as the ticket's example did.
- **Should a swap's new number count as a changed warning?** Ann proposes giving Bo March 16, giving him July 20, and then Summer, which is listed with "Swap 2 keeps Jul 20 with Bo". She withdraws the first just as he presses. Summer is passed over, although all that has changed for it is that the other swap is now Swap 1.
