# Nights in Two Homes

This is a web app for separated parents, which keeps one calendar of where their children sleep. The parents agree on a repeating *pattern* of nights, and lay holidays and swaps over it. A *swap* moves some nights to the other home. A *holiday* happens once or comes round each year. Each time that it happens is a *turn*, and an *ending* stops it from one of its turns.

Nothing changes unless one parent proposes it and the other accepts. Before answering, that parent sees what it does to the nights at each home, the handovers, and the children's longest time away from each parent. When several proposals are waiting, they can read them on one screen and accept them with one press. Every night says whether it comes from the pattern, a named holiday or a numbered swap. Caregivers can be invited to see the agreed nights, without the proposals or the notes.

[NOTES.md](NOTES.md) has the rules, and the choices that were made where [the brief](SPEC.md) is silent.

## Trying it
You need Stet, and Node 22.15 or later. Start the server from this folder:

    stet run

It saves in data/, and prints each mail in the terminal instead of sending it. These steps take two parents from nothing to an agreed swap.

1. Open http://127.0.0.1:8080, and press **Create an account**. Enter `ann@example.com`, `Ann` and `a-long-password`, and press **Join**. Enter the code from the mail in the terminal, and press **Join** again.
2. Press **Start a calendar**. Enter `Mia`, `Ann` and `Bo` as the three names, and press **Start the calendar**.
3. Enter `bo@example.com`, and press **Invite Bo**. Then press **Propose a pattern**, **Alternate weeks** and **Send to Bo**.
4. In a private window, create an account for `bo@example.com` in the same way. Press **Join the calendar**, open the pattern that's waiting, and press **Accept the pattern**.
5. As Ann, press **Month** and **Propose a swap**. Go forward two months, press any Monday that's with Bo, and press **Send to Bo**.
6. As Bo, press **Month**, and open the swap that's waiting. He's warned that it "makes 8 nights in a row away from Bo", and sees these figures for that night and the 14 on either side:

   | Figure | What the swap does |
   |-|-|
   | Longest away from Ann | 7 nights |
   | Longest away from Bo | 7 → 8 nights |
   | Nights with Ann | 14 → 15 |
   | Nights with Bo | 15 → 14 |
   | Handovers | 5 |

7. Press **Accept the swap**. In the month, that Monday is now with Ann, and says "Swap 1".

## What's proved, and what's only tested
    stet prove            # proves the claims, for every input
    stet test --scripts   # runs the tests, and then tries the built server, which needs Python 3

Each proof is about a call that returns, and doesn't rule out a panic.

### Whose night it is
It's proved that every night has exactly one home once the first pattern has begun. The latest agreed swap that names the night decides it, then the latest holiday that has it and hasn't been ended, and otherwise the latest pattern that has started. A pattern keeps to its weekdays, a holiday has just the nights of its turns, and a rule such as "the last Monday of May" finds the right day in any year.

Giving each turn its year, date, length and alternating home is only tested.

### The figures and the warnings
It's proved that the nights and the handovers are counted exactly, and that the longest time away is a real stay, counted whole, with no longer one in the period. A proposal's figures are true of the calendar without it, and of the calendar as it would be if it were agreed next. For a swap or a turn, they cover at least 14 nights on either side, as far back as the calendar goes. A pattern or a swap always gets them, unless it breaks the 40-year rule in NOTES.md, which refuses terms that would leave a home with no nights. That a holiday or an ending gets them for its turns is only tested.

Two of a pattern's warnings are proved too. They list exactly the stays with a swapped night that it would break up, with how many nights each would lose. They also name, once, every agreed pattern that it would leave with no night.

That they name no other pattern is only tested, as are all the other warnings. The same goes for choosing the agreements, the turns and the exact period to measure, for the timeline, and for the figures on the Pattern screen.

### Proposing and answering
These are proved for any history and any date:
- A proposal is taken exactly when it fits the calendar, and keeps to the limits on dates, waiting proposals and yearly nights, and to the 40-year rule.
- Nobody can accept or decline their own proposal, and only its author can withdraw it. The other parent can accept it exactly when it's open, isn't too late, and still keeps to the last two of those limits.
- Only accepting moves a night, and never one that has passed. A swap takes effect whole and moves nothing else. A pattern takes no night from a swap or a holiday, and a holiday none from a swap, but each decides all its other nights. An ending moves only the nights of the turns that go.
- Accepting makes just these lapse: the swaps that have a night which it moved, rival patterns, and rival endings of the same holiday. Once a pattern is agreed, a proposal expires just when its first night has passed.
- What's agreed is recorded with its terms, its proposer and its date. No step reopens or rewrites a proposal, and one that's refused changes nothing.
- "Accept all" agrees only the other parent's open proposals that were listed, oldest first and once each, and only on the figures and warnings that were listed. It agrees none that the list said would be passed over, declines none, and reports on each.

Loading the calendar, giving each step the right parent and date, and saving the result are only tested. So are comparing two sets of figures, and refusing out-of-date ones on a proposal's own screen. For "Accept all", making the list, giving the reasons and agreeing every proposal that it can are only tested.

The store also checks every write as it runs, which isn't a proof. It refuses one that rewrites or misdates the history, has the wrong person propose or answer, agrees anything but what was accepted, or moves a past night. It also refuses one that passes the limit on yearly nights, gets a lapse wrong, expires a proposal early, or adds someone who wasn't invited. Tests break each of those rules on purpose.

### People, dates and privacy
It's proved that no change removes or replaces a parent of a shared calendar, or lets anyone else rename a parent who has joined. Only a parent can invite people, remove someone else, or change the names or the zone. Once both have joined, the zone changes only to one that one of them asked for, and only the other can make that change. Nobody can ask in the other's name, or replace a request that's waiting. No change turns the calendar's date back.

It's also proved that the check for a calendar's members passes just its parents and caregivers, and the check for its parents just those two. Nobody else can learn anything of its notes, replies, unagreed proposals or requests for a zone from the nine queries in src/privacy.stet, even from a refusal. Caregivers do see what was agreed, who proposed it and when.

It's only tested that mail and the answers to changes give nothing away, that strangers see nothing else of a calendar, and that caregivers see no addresses or invitations. Nothing checks whether timing gives something away. Finding today's date in a zone is only tested, and the server's clock is trusted. For a request for a zone, it's only tested who may decline or withdraw it, that accepting changes the zone and declining doesn't, and that an answer counts only for what was seen.

### Everything else
Everything on the page is only tested, in scenes that run it against the real server. Mail, the daily limit, matching email addresses, telling the parents' names apart, and keeping a name from turning the text around it are only tested too. The tests compare the turns, the figures, the warnings and whole negotiations with plain models, and try parents who act at once, lost replies and crashes. Speed is only tested, by test/largest.sh, which allows a second for each call on calendars that are made to be slow. Safari and Firefox haven't been tried.

## Limits
### What can be proposed
- A pattern repeats every 1 to 4 weeks. A swap, or a holiday's turn, has 1 to 62 nights. A holiday's name has 1 to 40 characters, and a note or a reply up to 500.
- The first pattern may start up to a year ago. Nothing else can be proposed for the past, or for more than two years (731 days) ahead. For a holiday or an ending, that goes by the first night of its first turn.
- Yearly holidays with no agreed ending can total 150 nights.
- Each parent can have 20 proposals waiting at once.
- One person can make 40 calendars, invitations, proposals, requests for a zone and mailed renames in a day (UTC), so that nobody can flood an inbox. A save that both renames and asks for a zone counts as two, and is taken or refused whole. Answers and withdrawals aren't limited.

### How far ahead it looks
- A swap's warnings cover all of its nights.
- A holiday's or an ending's warnings cover its first four turns. A long stay or a clash in a later turn gets none. So a birthday that's yearly from May 11, 2027 takes Mother's Day 2031 without a warning.
- A pattern is warned of long stays for the nights that it moves within three years (1,096 days) of its start. That reaches every agreed swap, but not a yearly holiday's later turns.
- The 40-year rule looks only at the 40 years that begin four years on, and doesn't limit a stay to 40 years. Holidays that leave a parent with no night for 41 years, or even for centuries, can still be agreed.

### What could mislead someone
- The app can't tell who is behind an email address, so someone could invite a second address of their own as the other parent.
- A parent can take a name that looks like the other's, as with a Cyrillic А. The other parent is mailed about the rename but can't undo it, and caregivers aren't told.
- A list of dates leaves out the present year even beside a date in another, as in "Dec 24 and Jan 3, 2028".
- "Accept all" passes over a proposal whose warning names a swap if only that swap's number has changed, as when one above it is withdrawn.
- A parent whose proposal is answered with "Suggest a change" is mailed about the new one, and finds that theirs was declined only in the history.
- The browser cuts a reply at 500 characters with no message, and the history keeps it that way.
- The year tells the homes apart only by a tint, so they look nearly the same when it's printed in black and white.

### Known bugs
1. After Back, the list on "Review all" can grow without the next press of "Accept all" being stopped. So a parent who opens one proposal and comes back can agree another that came in meanwhile, without noticing it.
2. A parent can take the other's name by adding U+2800, the blank Braille cell, to it.
3. A reload loses an unsent holiday if the account menu has been opened.
4. Going back past one unsent pattern to an earlier one, as the Back button's list does, shows the earlier with the later one's first night.
5. If a time zone is typed in full and not picked from the list, the first Save is refused with "This form hasn't finished loading". A second press works.

### The server
- Its clock has to be right. If it's set back past midnight, a swap that has just expired can be accepted. If it's ahead when a parent saves the names or the zone, that calendar stays on the later date until the real one catches up, and nobody can undo that.
- A calendar's history is kept whole, with no limit. One parent alone can add about 5 MB a month, all of which the server holds in memory, and the other's Proposals screen and editors download.
- Changes are saved one at a time, so a slow one holds up every family's. The slowest that we could make with two accounts in a day is "Accept all" on 20 proposals, at about 0.2 seconds, and 100 such presses at once delayed another family no more than one did. The time grows with each further day's worth of the largest swaps.

## Reading the code
- share/ works out the nights and the figures, for both the page and the server. Start at schedule.stet, which says whose night it is. Then holidays.stet has a holiday's turns, figures.stet the counting, and impact.stet a proposal's figures and warnings.
- src/ is the server. plan.stet has the steps of a negotiation, terms_limits.stet what can be proposed, state.stet what's saved and its rules, and access.stet who may see what.
- site/src/ is the page. Each screen or editor has a file, and what several of them use has a file of its own.

A file that ends in `_meaning` says what the code is proved to do, and one that ends in `_proof` has lemmas for that. `stet run --watch` serves the app at http://127.0.0.1:8081, and follows your edits.

The page uses Stet's look, data table, dialog, toasts, menu, tooltips, combobox, avatar and icons. It leaves out tabs, since each section is a link with its own address. The calendar's grids aren't data tables, since their cells are dates in a fixed order, with no rows to sort or filter. The Holidays screen and the proposals that "Accept all" passed over are lists, since each entry is a few sentences in a fixed order. The editors don't use `drafts.Autosave`, since nights are picked outside the form, and each visit should start from the night or the proposal that was pressed.

## Putting it online
Stet's pages are experimental. Read the server's limits above before you start.

For a hosting service, run `stet release --verify --target x86_64-linux-gnu` and then `stet deploy docker`, which adds a Dockerfile and out/backup. Ship everything in out/, and give it these settings. `stet help deploy` lists the other targets.
- HOST=0.0.0.0 serves other machines, and PORT is 8080 by default. HOSTS lists the names that people call it by, separated by commas, such as notes.example.com or a router's nas.lan or nas.fritz.box. The server refuses any other, apart from an address or a local name such as localhost.
- STET_BEHIND_PROXY=https says that a proxy in front of it handles TLS. With no proxy, as on a local network, set it to `none`. Passwords and cookies then travel unencrypted.
- DATA is the folder that it saves in, which has to be on a disk that lasts. After the first start, set DATA_THERE=1, so that it won't start empty if that disk is missing. Back it up with `out/backup --from FOLDER --to NEW_FOLDER`, and never with cp.
- SMTP is the mail relay's HOST:PORT, and SMTP_LOGIN is user:password@HOST if it needs a login. MAIL_FROM is the sender's address, and SITE_URL is where a mail's links lead. The server starts without these, but nobody can join. To reach an address such as é@example.com, the relay has to offer SMTPUTF8. SMTP=log prints the mail instead.
