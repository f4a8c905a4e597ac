# Nights in Two Homes

A calendar for separated parents. They agree on a repeating pattern of nights, and lay swaps over it. Before a parent answers a swap, they see what it does to the nights at each home, the handovers, and the children's longest time away from each of them. Every night says whether it comes from the pattern or from a numbered swap. Caregivers can be invited to see the agreed nights, without the proposals or the notes.

    stet run --watch    # serves it at http://127.0.0.1:8081, and needs Node 22.15 or later
    stet test           # add --scripts to try the built server too, which needs Python 3
    stet prove

To try it, create an account with the code that `stet run` prints, and start a calendar. Invite a second address as the other parent, and join with that in a private window.

[NOTES.md](NOTES.md) has the rules, and the choices that were made where the brief is silent.

## What's proved
- From the first pattern's first night, every night has exactly one home. The latest agreed swap that names it decides, and otherwise the latest agreed pattern that has started. Finding a date's place in a pattern's cycle is only tested.
- The step that accepts a proposal, `Plan.accept`, does all of this for any history:
  - It refuses the parent who made the proposal. It always lets the other accept one that's open and in time.
  - It gives every night of a swap to the home that was proposed, and moves no other night.
  - It lapses every other open swap that has a night which changed, and no other swap. It never reopens one.
  - It never moves a night that has passed.
- The search for the longest stay finds a real run of nights, and misses no longer one. Choosing the nights to search is only tested.
- The check that opens a calendar's agreements and proposals passes just its parents and caregivers, and the check for parents passes just the two parents. That each query gives them the real caller is only tested.
- No mutation removes or replaces a parent of a shared calendar, lets anyone else rename a parent who has joined, or lets anyone but a parent send an invitation.

## What's checked on every write
Loading and saving around `Plan.accept` aren't proved. So the store refuses any write that rewrites the history, has the wrong person answer, applies anything but what was accepted, moves a past night or leaves a stale swap open. It also refuses to add someone who wasn't invited. Tests break each of those rules on purpose.

## What's only tested
The other figures, the warnings, expiry, time zones, mail, refusing out-of-date figures, keeping proposals and notes from caregivers, and everything on the page. The tests include plain models of the figures and of a negotiation, parents acting at once, lost replies, crashes and restarts.

The app can't tell who is behind an email address, so someone could invite a second address of their own as the other parent.

## Reading the code
- share/ works out the nights and the figures, for both the page and the server. Start at schedule.stet.
- src/ is the server. plan.stet has the steps of a negotiation, state.stet what's saved and its rules, and access.stet who may see what.
- site/src/ is the page, with a file for each screen.

The page uses Stet's look, data table, dialog, toasts, menu, tooltips, combobox, avatar and icons. It leaves out tabs, since each section is a link with its own address. The calendar's grids aren't data tables, since their cells are dates in a fixed order, with no rows to sort or filter.

## Putting it online
Stet's pages are experimental, and `stet doc KNOWN.pages` lists their known bugs.

For a hosting service, run `stet release --verify --target x86_64-linux-gnu` and then `stet deploy docker`, which adds a Dockerfile and out/backup. Ship everything in out/, and give it these settings. `stet doc DEPLOY BACKUPS` has the rest.
- HOST=0.0.0.0 serves other machines, and PORT is 8080 by default. HOSTS lists the names that people call it by, separated by commas, such as notes.example.com or a router's nas.lan or nas.fritz.box. The server refuses any other, apart from an address or a local name such as localhost.
- STET_BEHIND_PROXY=https says that a proxy in front of it handles TLS. With no proxy, as on a local network, set it to `none`. Passwords and cookies then travel unencrypted.
- DATA is the folder that it saves in, which has to be on a disk that lasts. After the first start, set DATA_THERE=1, so that it won't start empty if that disk is missing. Back it up with `out/backup --from FOLDER --to NEW_FOLDER`, and never with cp.
- SMTP is the mail relay's HOST:PORT, and SMTP_LOGIN is user:password@HOST if it needs a login. MAIL_FROM is the sender's address, and SITE_URL is where a mail's links lead. The server starts without these, but nobody can join. SMTP=log prints the mail instead.
