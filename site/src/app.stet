import site
import ./game
import ./views/month_grid { MonthGrid }
import ./views/readings { Readings }

const config = site.Config { base: "./" }

view Page() {
  <div class="page light">
    <header class="masthead">
      <h1>"Never on a " <span>"Monday"</span></h1>
      <p>
        "Your friend’s time machine does nothing but skip Mondays. "
        "Write her one letter a day, in words that you can both read."
      </p>
    </header>
    <main class="desk">
      <section class="paper"><MonthGrid sheet={game.sheet} verdict={game.verdict}/></section>
      <Readings sheet={game.sheet} verdict={game.verdict}/>
    </main>
  </div>
}
