import icons { Icon }
import site
import widgets/tabs
import widgets/toasts
import ./advisor
import ./almanac
import ./focus
import ./game
import ./keys
import ./links
import ./rules/album { Album }
import ./rules/calendar { Month }
import ./rules/pen { Direction }
import ./rules/verdict { Stamp }
import ./saves
import ./views/board { Board }
import ./views/help { Help }
import ./views/inventor_note { InventorNote }
import ./views/kept_messages { KeptMessages }
import ./views/month_tabs { MonthTabs }
import ./views/my_words { MyWords }
import ./views/postcard { LostPostcard, Postcard }
import ./views/readings { Readings }
import ./views/typewriter { Typewriter }

with links.Copier = links.BrowserCopier {}

// No other way leads to replacing a kept message.
claim never uses Album.replace except [game.keep_this_one]

// A sheet or a word is only saved by way of the almanac, which keeps what it delivers.
claim never uses saves.set_sheet except [almanac.save]
claim never uses saves.set_own_words except [almanac.add_word, almanac.remove_word]

claim never uses saves.set_kept_texts except [
  almanac.save,
  almanac.replace_kept,
  almanac.add_word,
  almanac.remove_word,
]

// A suggestion is only taken once it has been checked against the open sheet and the switches.
claim never uses game.take_suggestion except [advisor.accept]

const config = site.Config { base: "./" }

var shows_help = false
live shows_game = game.is_ready and not links.has_message
live is_writing = @shows_game and not @shows_help

view Page() {
  <div
    class="page light"
    on.keydown={if @is_writing and not event.in_text_field { keys.press(event) }}
    on.paste={if @is_writing and not event.in_text_field { keys.paste(event.text) }}
  >
    <Masthead/>
    if links.received is some(received) {
      <main class="desk"><Postcard sheet={received.sheet} is_answer={links.is_answer}/></main>
    } else if links.has_message {
      <main class="desk"><LostPostcard/></main>
    } else if @shows_game {
      <Game/>
    } else {
      <main><p class="pending" role="status">"Opening your calendar…"</p></main>
    }
    if @shows_help { <Help on.close={@shows_help = false}/> }
    <toasts.ToastList/>
  </div>
}

view Masthead() {
  <header class="masthead">
    <h1>"Never on a " <span>"Monday"</span></h1>
    <p>
      "Your friend’s time machine does nothing but skip Mondays. "
      "Write her one letter a day, in words that you can both read."
    </p>
    if @shows_game {
      <span class="tally">"{almanac.stamp_count} of {Month.all.size * Stamp.all.size} stamps"</span>
    }
    <button class="plain help" on.mousedown={focus.stay_put(event)} on.click={@shows_help = true}>
      <Icon name={icons.circle_question_mark}/><span>"How to play"</span>
    </button>
  </header>
}

view Game() {
  var is_traveling = false
  var is_typing_a_word = false

  fn pick(day: Int, direction: Direction) {
    game.place_pen(day, direction)
    @is_traveling = false
  }

  <MonthTabs/>
  <main>
    <tabs.Panel id="months" class="desk">
      <Board is_traveling={edit @is_traveling} on.pick={pick(value, :across)}/>
      <div class="side">
        <Readings
          sheet={game.sheet}
          verdict={game.verdict}
          is_editable={true}
          on.pick_monday={
            pick(value, :down)
            focus.to_calendar()
          }
        />
        <InventorNote/>
      </div>
      <MyWords is_typing={edit @is_typing_a_word}/>
      <KeptMessages/>
    </tabs.Panel>
  </main>
  <Typewriter is_typing_a_word={@is_typing_a_word}/>
}
