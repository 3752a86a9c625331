// The twelve months, each with a dot for every stamp that it has earned.
import widgets/tabs
import ../almanac
import ../game
import ../rules/calendar { Month }
import ../rules/verdict { Stamp }

pub view MonthTabs() {
  <tabs.Tabs
    id="months"
    class="months"
    aria-label="Months"
    items={Month.all}
    selected={game.sheet.month}
    on.select={game.open(value)}
  >
    view label(month) { <MonthLabel month={month}/> }
  </tabs.Tabs>
}

view MonthLabel(month: Month) {
  earned = almanac.album_of(month).stamps()

  <span class="month" data-month={month.name} aria-hidden="true">
    {month.title[..3]}
    <span class="dots">
      for stamp in Stamp.all {
        <span class="dot {stamp.name}" class.earned={earned.has(stamp)}></span>
      }
    </span>
  </span>
  <span class="sr-only">"{month.title}, {earned.size.with_noun("stamp", "stamps")}"</span>
}
