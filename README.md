# Nights in Two Homes

A calendar for separated parents. They agree on a repeating pattern of nights, and lay holidays and swaps over it. A holiday happens once or comes round each year. Before a parent answers a proposal, they see what it does to the nights at each home, the handovers, and the children's longest time away from each of them. When several are waiting, they can read them all on one screen and accept them with one press. Every night says whether it comes from the pattern, a named holiday or a numbered swap. Caregivers can be invited to see the agreed nights, without the proposals or the notes.

    stet run --watch    # serves it at http://127.0.0.1:8081, and needs Node 22.15 or later
    stet test           # add --scripts to try the built server too, which needs Python 3
    stet prove

To try it, create an account with the code that `stet run` prints, and start a calendar. Invite a second address as the other parent, and join with that in a private window.

[NOTES.md](NOTES.md) has the rules, and the choices that were made where the brief is silent.

## How far ahead the warnings look
- **A holiday or an ending:** its first four turns. A long stay, or a clash with another holiday, in a later turn gets no warning.
- **A pattern's long stays:** the nights that it moves within three years (1,096 days) of its start. That reaches every agreed swap, but not a yearly holiday's later turns. Stays with a swapped night that it breaks up are listed however far ahead they are.
- **A swap:** all of its nights.

## What's proved
Each proof is about a call that returns, and doesn't rule out a panic.

**The nights**
- From the first pattern's first night, every night has exactly one home. The latest agreed swap that names it decides, then the latest agreed holiday that has it and hasn't been ended by then, and otherwise the latest agreed pattern that has started. So no pattern takes a night from a holiday.
- Each time that a holiday happens is a turn. A holiday gives each night of a turn to that turn's home, and has no other night. A rule such as "the last Monday of May" finds the right day in any year. Making the turns, with their years, dates, lengths and alternating homes, is only tested.
- A pattern's first night takes its weekday's place in the pattern's first week, and later nights follow the pattern round.

**The figures**
- For any period, the nights at each home and the handovers are exactly those in the calendar.
- The longest time away is a real stay at the other home, counted whole where it runs past the period, and no longer stay reaches into the period.
- A proposal's figures are true of the calendar without it, and of the calendar as it would be if it were agreed next. For a swap or a turn, they cover at least 14 nights on either side, as far as the calendar goes back.
- A pattern's warnings list exactly the stays that have a swapped night and would lose a night to the other home, however far ahead. Each is listed once, whole and in date order, with the number of nights that it would lose.
- A pattern's warnings name each agreed pattern that decides a night now and would then decide none, and name none twice. That they name no pattern which keeps a night is only tested.

A proposal that breaks the 40-year rule below gets no figures or warnings. That every other proposal gets them is only tested. So are choosing the agreements, the turns and the exact period to measure, showing the results, and refusing out-of-date figures on a proposal's own screen.

**The steps of a negotiation,** for any history and any date
- A proposal is taken exactly when it's within the limits on dates and on waiting proposals, there's room for it, and it fits the calendar: each of a swap's nights is now at the other home, a pattern covers a holiday's first night, and an ending begins with a remaining turn.
- There's room unless it breaks one of two rules. Yearly holidays with no agreed ending total 150 nights at most. And no pattern, yearly holiday or ending may leave a home with no night in the 40 years that begin four years after its first night. That doesn't limit a stay to 40 years.
- Accepting is refused to the parent who made the proposal. The other can always accept one that's open and in time if there's still room for it, and never otherwise. It then ends as agreed, and adds one agreement, with its terms, its proposer and that day's date.
- An accepted swap gives each of its nights to the home that was proposed, and moves no other. An accepted pattern decides every night from its first, apart from those of swaps and holidays. An accepted holiday decides each of its nights that no swap has, and moves no other. An accepted ending moves only that holiday's remaining nights, from its date on. None of them moves a night before today.
- Accepting lapses the other open swaps that have a night which changed. Accepting a pattern lapses the other open patterns too, and accepting an ending the other endings of that holiday. The rest stay as they were.
- Accepting all agrees only proposals that were listed, were still open and are the other parent's. It agrees them oldest first and once each, and each gets the reply and one agreement. Any other proposal stays as it was or lapses, so none is declined.
- Accepting all agrees a proposal only if its figures and warnings still match those that were listed, counting all that was agreed before it. It never agrees one that the list said would be passed over. Comparing two sets of figures is only tested.
- Accepting all reports each listed proposal as either agreed or passed over. That it agrees every one that it can is only tested, as are the reasons that it gives, and making and showing the list.
- Only the other parent can decline, and only the author can withdraw. Declining, withdrawing and making way for a replacement each end just that one proposal.
- Expiry ends just the open proposals whose first night has passed, and none until a pattern is agreed.
- Only accepting moves a night. No step reopens or rewrites a proposal, and a step that's refused changes nothing.

These are proved of the steps themselves, in src/plan.stet. Loading the calendar, giving each step the right parent and date, and saving the result aren't proved.

**Every change that someone makes**
- None makes a calendar's date earlier than it was just before, whatever zone it sets. That the date then keeps going forward rests on the zones' rules, which are tested, and on the server's clock, which is trusted.
- Once both parents have joined, the zone changes only to the one in a waiting request, by the parent who didn't make it, and that uses the request up. No other change moves the date. Only a parent can make or end a request, and nobody can make one in the other's name or replace one that's waiting. That the zone changes when they accept, and not when they decline, is only tested.
- None removes or replaces a parent of a shared calendar, or lets anyone else rename a parent who has joined.
- Only a parent can send an invitation, change the names or the zone, or remove someone else.

**Who sees what**
- The check for belonging to a calendar passes just its parents and caregivers, and the check for parents passes just the two parents.
- Nobody but a calendar's parents can learn anything of its notes, replies, waiting requests for a zone or unagreed proposals by reading it, even from a refusal. Caregivers do see what was agreed, who proposed it and the day that it was agreed. This covers the nine queries listed in src/privacy.stet. Mail, the answers to changes, and keeping everything else from strangers are only tested, and timing isn't checked.

## What's checked on every write
These are checked at run time, and aren't proved. The store refuses any write that:
- rewrites the history, or has the wrong person propose, answer or withdraw;
- agrees anything but the proposal that was accepted, or records the wrong proposer or date for it;
- moves a past night;
- takes the yearly holidays past 150 nights;
- leaves a stale swap or a rival pattern or ending open, or marks a proposal as lapsed or expired without cause;
- misdates a proposal or its ending, ties an ending to the wrong figures, or adds a reply where nobody answered;
- adds someone who wasn't invited.

A write that agrees several proposals is checked as a run of steps that each agree one, and every step has to pass. Tests break each of the store's rules on purpose.

## What's only tested
The other warnings, a pattern's own figures, the timeline, finding today's date in a zone, who may decline or withdraw a request for a zone, tying an answer to the request and the date that were seen, reading and matching email addresses, telling the parents' names apart, keeping a name from turning the text around it, mail, the daily limit, refusing out-of-date figures on a proposal's own screen, keeping addresses and invitations from caregivers, and everything on the page. The tests include plain models of a holiday's turns, the figures, the warnings and a negotiation, random histories played on the server with requests for a zone and restarts, parents acting at once, lost replies and crashes. Speed isn't proved either: test/largest.sh times every call to the built server, on calendars that are made to be slow.

The app can't tell who is behind an email address, so someone could invite a second address of their own as the other parent. Nor does it detect lookalike letters: a parent can take a name that looks like the other's, as with a Cyrillic А. The other parent is mailed about the rename, but can't undo it, and caregivers aren't told.

## Reading the code
- share/ works out the nights and the figures, for both the page and the server. Start at schedule.stet, and see holidays.stet for a holiday's turns. layers.stet works out many nights at once. figures_meaning.stet says what the figures are proved to be.
- src/ is the server. plan.stet has the steps of a negotiation, state.stet what's saved and its rules, and access.stet who may see what.
- site/src/ is the page, with a file for each screen.

The page uses Stet's look, data table, dialog, toasts, menu, tooltips, combobox, avatar and icons. It leaves out tabs, since each section is a link with its own address. The calendar's grids aren't data tables, since their cells are dates in a fixed order, with no rows to sort or filter. The Holidays screen and the proposals that "Accept all" passed over are lists, since each entry is a few sentences in a fixed order. The editors don't use `drafts.Autosave`, since nights are picked outside the form, and each visit should start from the night or the proposal that was pressed.

## Putting it online
Stet's pages are experimental, and `stet doc KNOWN.pages` lists their known bugs.

For a hosting service, run `stet release --verify --target x86_64-linux-gnu` and then `stet deploy docker`, which adds a Dockerfile and out/backup. Ship everything in out/, and give it these settings. `stet doc DEPLOY BACKUPS` has the rest.
- HOST=0.0.0.0 serves other machines, and PORT is 8080 by default. HOSTS lists the names that people call it by, separated by commas, such as notes.example.com or a router's nas.lan or nas.fritz.box. The server refuses any other, apart from an address or a local name such as localhost.
- STET_BEHIND_PROXY=https says that a proxy in front of it handles TLS. With no proxy, as on a local network, set it to `none`. Passwords and cookies then travel unencrypted.
- DATA is the folder that it saves in, which has to be on a disk that lasts. After the first start, set DATA_THERE=1, so that it won't start empty if that disk is missing. Back it up with `out/backup --from FOLDER --to NEW_FOLDER`, and never with cp.
- SMTP is the mail relay's HOST:PORT, and SMTP_LOGIN is user:password@HOST if it needs a login. MAIL_FROM is the sender's address, and SITE_URL is where a mail's links lead. The server starts without these, but nobody can join. To reach an address such as é@example.com, the relay has to offer SMTPUTF8. SMTP=log prints the mail instead.

Keep the server's clock right. If it's set back past midnight, a swap that has just expired can be accepted.

A calendar's history is kept whole, with no limit. One parent alone can add about 5 MB a month, all of which the server holds in memory, and the other's Proposals screen and editors download. Changes are saved one at a time, so a slow one holds up every family's. The slowest that we could make with two accounts in a day is "Accept all" on 20 proposals, at about 0.2 seconds, whether their stays last for a night or for centuries. With 100 such presses sent at once, another family's save waited no longer than for one. The time grows with each further day's worth of the largest swaps.
