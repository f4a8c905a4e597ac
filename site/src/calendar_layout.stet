// Goes around every screen of one family's calendar.
import icons { Icon }
import locale
import router
import ../../share/direction { isolated }
import ../../src/account
import ../../src/calendar
import ../../src/proposals
import ../../src/zone_requests
import ./layout { AccountMenu, Layout }
import ./status

pub view CalendarLayout(family_id: Text, children: view()) at "/calendars/{family_id}" in Layout {
  live name = await Server.account.my_name()
  live ours = await Server.calendar.get(family_id)
  live waiting = await Server.proposals.waiting(family_id)
  live asked_zone = await Server.zone_requests.waiting(family_id)
  live to_answer = @waiting.count(it => status.is_mine_to_answer(it.proposal, @ours))
  live section = router.segments().get(2) else ""

  task live { await Server.follow_changes() }

  // Nothing is saved at midnight, so a page that's left open has to ask for the new day.
  task follow_the_date {
    loop {
      await sleep(1m)
      if locale.local_date(Clock.now(), @ours.zone) is some(date) and date <= @ours.today {
        continue
      }

      Server.refresh()
    }
  }

  <div class="shell">
    <header>
      <a class="brand" href="/calendars/{family_id}">
        <Icon name={icons.moon_star}/>
        <span>{isolated(@ours.names.children)}</span>
      </a>
      <nav>
        <a href="/calendars/{family_id}" aria-current={if @section == "" { "page" }}>
          <Icon name={icons.calendar_days}/>"Month"
        </a>
        <a href="/calendars/{family_id}/year" aria-current={if @section == "year" { "page" }}>
          <Icon name={icons.layout_grid}/>"Year"
        </a>
        if @ours.my_home is not none {
          <a
            href="/calendars/{family_id}/proposals"
            aria-current={if @section is "proposals" | "swap" { "page" }}
          >
            <Icon name={icons.arrow_left_right}/>"Proposals"
            if @to_answer > 0 { <span class="badge primary">"{@to_answer}"</span> }
          </a>
        }
        <a href="/calendars/{family_id}/pattern" aria-current={if @section == "pattern" { "page" }}>
          <Icon name={icons.repeat}/>"Pattern"
        </a>
        <a
          href="/calendars/{family_id}/holidays"
          aria-current={if @section == "holidays" { "page" }}
        >
          <Icon name={icons.gift}/>"Holidays"
        </a>
        <a href="/calendars/{family_id}/people" aria-current={if @section == "people" { "page" }}>
          <Icon name={icons.users}/>"People"
          if @asked_zone is some(request) and request.author != @ours.my_home {
            <span class="badge primary">"1"</span>
          }
        </a>
      </nav>
      <AccountMenu name={@name}/>
    </header>
    <main class="flow">children()</main>
  </div>
}
