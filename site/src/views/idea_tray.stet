// A few words that could come next, each with what the traveler would make of it, or else a few
// that the Mondays could spell. Its switches say which stamps they have to leave possible.
import icons { Icon }
import ../advisor
import ../focus
import ../rules/advice { Advice, Request, Suggestion, Topic }
import ../rules/aim { Aim }
import ../rules/puzzles { wanted_word }
import ../rules/verdict { Stamp }
import ../saves
import ./stamps { explain, title }

const ideas_shown = 8

table describe(topic: Topic) -> Str {
  :next_word   => "Words that could come next"
  :monday_word => "Words that the Mondays could spell"
}

pub view IdeaTray() {
  var page = 0
  live topic = advisor.request.topic
  live offered: List<Suggestion> = if advisor.ideas is some(:offer(found)) { found } else { [] }
  live pages = @offered.size.ceil_div(ideas_shown)

  task start_at_the_best {
    restart on advisor.request, saves.own_words

    @page = 0
  }

  <div class="tray" role="group" aria-label={describe(@topic)}>
    <div class="aims" role="group" aria-label="Aim for" on.mousedown={focus.stay_put(event)}>
      <Switch
        stamp={:monday_word}
        is_on={advisor.switches.monday_word}
        on.flip={advisor.set_switches(Aim { ..advisor.switches, monday_word: value })}
      />
      <Switch
        stamp={:secret_word}
        is_on={advisor.switches.secret_word}
        on.flip={advisor.set_switches(Aim { ..advisor.switches, secret_word: value })}
      />
    </div>
    <div class="ideas {@topic.name}" aria-busy={advisor.ideas is none}>
      if advisor.ideas is none { <p class="pending">"Looking for words…"</p> }
      if advisor.ideas is some(found) and @offered.is_empty() {
        <p role="status">{why_none(found, advisor.request)}</p>
      }
      for index, suggestion in @offered if index / ideas_shown == @page key index {
        <IdeaButton suggestion={suggestion} topic={@topic}/>
      }
    </div>
    <button
      class="ghost icon more"
      aria-label="Other ideas"
      disabled={@pages < 2}
      on.mousedown={focus.stay_put(event)}
      on.click={@page = (@page + 1) % @pages}
    >
      <Icon name={icons.refresh_cw}/>
    </button>
  </div>
}

fn why_none(found: Advice, request: Request) -> Text {
  if request.aim() == Aim {} {
    return "No next word was found that lets you both finish. Try rubbing out a few letters."
  }

  subject = if request.switches == Aim {} { title(:monday_word) } else { "This aim" }
  match found {
    :ruled_out(obstacle) =>
      "{subject} is ruled out. {explain(obstacle, wanted_word(request.sheet.month))}."
    else => "Can’t tell if there’s a way. Try rubbing out letters that you’ve planned ahead."
  }
}

view Switch(stamp: Stamp, is_on: Bool, on.flip: Bool) {
  <label class={stamp.name}>
    <input type="checkbox" role="switch" checked={is_on} on.change={on.flip(checked)}/>
    {title(stamp)}
  </label>
}

view IdeaButton(suggestion: Suggestion, topic: Topic) {
  word = suggestion.word

  // The buttons are drawn afresh for each sheet, and quick presses on one place should all count.
  <button
    class="plain idea"
    data-allow-double-press=""
    aria-label={
      if topic == :monday_word { "Write {word} down the Mondays" } else { "Write {word}" }
    }
    title={if suggestion.has_key { "This completes her word" } else { none }}
    on.click={
      advisor.accept(suggestion)
      focus.to_calendar_without_scrolling()
    }
  >
    <span class="mine" style.--letters={word.size}>{word}</span>
    if topic == :next_word {
      <span class="hers" style.--letters={suggestion.hers.char_count()}>{suggestion.hers}</span>
    }
    if suggestion.has_key { <span class="key"><Icon name={icons.key_round}/></span> }
  </button>
}
