import site
import widgets/tabs
import ./almanac
import ./game
import ./keys
import ./rules/calendar { Month }
import ./rules/verdict { Stamp }
import ./views/board { Board }
import ./views/inventor_note { InventorNote }
import ./views/month_tabs { MonthTabs }
import ./views/readings { Readings }

const config = site.Config { base: "./" }

view Page() {
  <div class="page light" on.keydown={keys.press(event)} on.paste={game.write(event.text)}>
    <header class="masthead">
      <h1>"Never on a " <span>"Monday"</span></h1>
      <p>
        "Your friend’s time machine does nothing but skip Mondays. "
        "Write her one letter a day, in words that you can both read."
      </p>
      <span class="tally">"{almanac.stamp_count} of {Month.all.size * Stamp.all.size} stamps"</span>
    </header>
    <MonthTabs/>
    <main>
      <tabs.Panel id="months" class="desk">
        <Board/>
        <div class="side">
          <Readings
            sheet={game.sheet}
            verdict={game.verdict}
            on.pick_monday={game.place_pen(value, :down)}
          />
          <InventorNote/>
        </div>
      </tabs.Panel>
    </main>
  </div>
}
