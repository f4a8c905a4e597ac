# Notes
README.md has the limits on sizes, dates and counts, and the known bugs.

## Rules that must always hold
### Nights
1. Once the calendar has begun, every night belongs to exactly one home.
2. The latest agreed swap that names a night decides it. Otherwise the latest agreed holiday that has the night gives it to that turn's home, unless both parents ended that turn. Otherwise the pattern decides. So a swap outlasts every holiday and pattern, and a holiday every pattern, even one that's agreed after it.
3. An agreement moves no night that has passed, and none outside its own terms: a swap's nights, or the turns that a holiday adds or an ending removes. Nobody can turn a calendar's date back.
4. A calendar's yearly holidays with no agreed ending total 150 nights at most, adding their lengths.
5. No pattern, yearly holiday or ending is proposed or accepted if one home would have no night in the 40 years that begin four years after its first night. Forty years hold every date on every weekday, so that stay would never end. The 150 nights don't rule it out, since 60 holidays of one night can take every Monday.

### Proposals
6. No night changes unless one parent proposed it and the other accepted. Nobody accepts or declines their own proposal.
7. A swap takes effect whole, exactly as it was proposed. It lapses if any of its nights has changed since then, and can never be accepted after that. A night has changed when it has moved to the other home, even if it has moved back since. A new pattern, holiday or ending that leaves it where it was doesn't change it.
8. Nobody accepts a proposal on figures or warnings that are out of date.
9. No pattern is accepted without a warning for each stay that has a swapped night and would lose a night, and one that names each agreed pattern which it would leave with no night.
10. "Accept all" agrees only the other parent's proposals that were listed when it was pressed. It agrees none twice, and declines none.
11. Nobody rewrites what was proposed, answered or agreed.

### People
12. A calendar's two parents are different people, and neither can be removed, replaced or renamed by the other.
13. Nobody joins a calendar without a parent's invitation to their email address.
14. Once both parents have joined, the zone changes only to one that one parent asked for and the other accepted.
15. Each person sees and does only what this table says. Nobody is in charge of the site, so no account can look into other people's calendars.

| | Parent | Caregiver | Anyone else |
|-|-|-|-|
| See the nights, the pattern, the agreed swaps, the agreed holidays with their names and endings, and who has access | yes | yes | no |
| See proposals that aren't agreed, notes, replies, requests for a zone, invitations and email addresses | yes | no | no |
| Propose or ask for a zone, withdraw their own, and answer the other parent's | yes | no | no |
| Invite people, remove any caregiver whoever invited them, and change the children's names or their own | yes | no | no |
| Change the time zone alone | until the other parent joins | no | no |
| Leave | no | yes | |
| Delete the calendar | until the other parent joins | no | no |

### Screens and speed
16. The Holidays screen never gives a night to a different home than the month does.
17. No name that someone types changes the order of the words or numbers around it, on any screen.
18. Nothing that two accounts can make in a day holds up another family's save for a second.

## Other rules that a user would notice
### Dates and zones
- A night is named by the date of its evening. A stay is an unbroken run of nights at one home, and a handover is a day whose night is at a different home from the night before.
- A date in the present year is shown without its year, but a span that runs from one year into another gives both.
- Today is the date in the calendar's time zone. Tonight can be swapped until midnight. A change of zone can move today forward. If it's an earlier date in the new zone, today stays as it is until that zone catches up.
- Once both parents have joined, saving a new zone is a request, and names that are saved with it take effect at once. Only one request can wait at a time, and it doesn't expire. It's shown on the People screen until it's accepted, declined or withdrawn, and no history of requests is kept.
- Before answering a request, a parent sees both zones, and is told if accepting would move today on. An answer counts only for the request that they saw, and accepting is refused if what it would do to today has changed since.

### Patterns, swaps and holidays
- The calendar begins on the first night of an agreed pattern. Earlier nights are nobody's, and aren't shown.
- A pattern's weeks are counted from the Monday of the week that it starts in, and it gives each home at least one night. From its first night, a newly agreed pattern replaces all earlier ones, including any that hasn't started yet.
- A swap moves each of its nights to the other home. It needn't be even. To undo a swap, agree another.
- A holiday has a name, some nights in a row, and a home. It happens once, yearly from a date other than February 29, or yearly from 0 to 6 nights before a month's first, second, third, fourth or last given weekday. A yearly one has no last year, and keeps its home or alternates from turn to turn.
- An agreed pattern has to cover a holiday's first night, and the holiday needn't move any. The 150 nights are checked on proposing and on accepting, and a holiday whose acceptance is refused stays open.
- A holiday can be ended from any turn that hasn't been ended. That turn and all later ones go, uncovering what lay beneath. So a holiday with an agreed ending can be ended again from an earlier turn. To change a holiday, end it and agree another.

### Figures and warnings
- A swap, or a holiday's turn, is measured from 14 nights before its first night to 14 after its last, and a pattern over its first 12 weeks. A stretch away that reaches into that period is counted whole.
- A proposal carries a warning for each stay that it makes longer than any in the pattern, as far ahead as README.md says, and a pattern for each home whose usual longest stay it lengthens. The three longest stays are shown in date order, with a tie going to the earlier, and the rest are folded away.
- A new holiday warns of each swap that keeps one of its nights at the other home, and of each holiday that it moves a night out of. Taking over a night at the same home moves nothing, and gets no warning. A swap warns of each holiday that now decides one of its nights.
- A swap names only the nights that it moves, so a new pattern can take the rest of its stay. Each such stay gets one warning, in date order and however far ahead, with its home, its present first and last nights and length, and how many it would lose. That doesn't stop anyone from accepting.
- A new pattern is compared once with each that it replaces. It cancels one that would be left with no night, even if only because swaps and holidays have all those before the new one starts. A swap or a holiday cancels no pattern, and gets no such warning, even if it covers every night of one.

### Answering
- A proposal expires if its first night passes unanswered. A first pattern doesn't, since it moves no night.
- A proposed pattern lapses if another pattern is agreed first, and a proposed ending if another ending of that holiday is. A waiting holiday never lapses.
- Suggesting a change to an open proposal closes it in the same step: it's withdrawn if it's your own, and otherwise declined.
- When two or more proposals wait for a parent's answer, their Proposals screen links to "Review all", where "Accept all" accepts them oldest first.
  - They're listed in that order, without timelines or any request for a zone. Each one's figures and warnings count those above it as agreed, so they can differ from those on its own screen. If the list changes while it's on the screen, the next press is stopped once.
  - One is passed over if it can't be accepted when its turn comes, or if its figures or warnings are no longer those that were listed. It stays waiting, unless it has closed or an earlier one makes it lapse. Where that can be foreseen, the list says so, and doesn't count it for those below.
  - The rest go ahead, and each gets the reply, its own entry in the history and its own mail. The screen says how many were agreed, and names each that was passed over, with the reason.

### Screens
- The month names the holiday on each night that it decides, and the year marks those nights differently from swapped ones.
- The Holidays screen lists each holiday with a turn that isn't over, soonest first, even if swaps or later holidays decide all of that turn. Where those put nights of the turn at the other home, its entry says which, who has them, and the swap's number or the holiday's name. The rule beneath then says only what's usual. If that's every night, the turn isn't given to its usual parent at all. Nights that are taken over at the same home get no remark.
- An editor never changes what it shows as chosen, even if that was its own first suggestion. If an ending's chosen turn can no longer be ended, for any reason, the parent is told, no turn is chosen, and nothing can be sent until they choose another. Their note is kept.
- A swap, a pattern or an ending that hasn't been sent is kept in its editor's address, so Back and a reload bring it back. Its nights, but not its note, are therefore in the browser's history. An unsent holiday comes back too, but is kept on the device with other typing.

### Names and mail
- The other parent is emailed when a proposal or a request for a zone is made, answered or withdrawn. The mail has a link, and no dates, notes or holidays' names.
- A parent can rename themselves alone, and it takes effect at once. If the other has joined, they're mailed that it happened, with a link.
- The parents' names on a calendar have to differ by more than case, spaces and invisible characters.
- A name in Hebrew or Arabic is drawn from right to left, as one piece of its sentence, on the page and in mail. Unicode's direction overrides, embeddings and isolates are left out wherever a name is shown. Changing a parent's or the children's name to one that has them is refused, but a saved one can stay.
- Any address that can have an account can be invited, in any script. Capitals make no difference, and nor does writing a domain as müller.de or as xn--mller-kva.de, which is how it's listed.
