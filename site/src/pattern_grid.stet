// One cycle of a pattern, with a row for each week.
import locale
import time { Date }
import ../../share/dates { shifted }
import ../../share/homes { Home }
import ../../src/calendar { Calendar }
import ./month_grid { Weekdays }
import ./wording

// Each night has the date on which it next falls, counting `from` a day in the cycle's first week.
// It has none if the pattern is `replaced_on` that date or sooner.
// `on.flip` is given the position of one that's pressed.
pub view PatternGrid(
  ours: Calendar,
  cycle: [Home],
  from: Date,
  replaced_on: Date? = none,
  is_editable: Bool = false,
  on.flip: Int,
) {
  <div class="nights cycle">
    <Weekdays/>
    for i, home in cycle key i {
      date = shifted(from.monday(), if i + 1 < from.weekday() { i + cycle.size } else { i })
      is_reached = not (replaced_on is some(end) and end <= date)
      day = if is_reached {
        wording.day(date, ours.today)
      } else {
        locale.date(date, :short_weekday)
      }
      <button
        type="button"
        class="plain night home-{home.name}"
        class.arrives={cycle[(i - 1).floor_mod(cycle.size)] != home}
        class.leaves={cycle[(i + 1) % cycle.size] != home}
        disabled={not is_editable}
        aria-label="{day}: with {ours.names.parent(home)}"
        on.click={on.flip(i)}
      >
        <span class="date">
          if is_reached { "{date.day}" }
        </span>
        <span class="parent">{ours.names.parent(home)}</span>
      </button>
    }
  </div>
}
