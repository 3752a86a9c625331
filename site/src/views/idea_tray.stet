// A few words that could come next, each with what the traveler would make of it.
import icons { Icon }
import ../game
import ../lexicon
import ../rules/aim { Aim }
import ../rules/ideas { Idea, find_ideas }
import ../rules/vocabulary { Vocabulary }

const ideas_shown = 8
const most_ideas = 5 * ideas_shown

pub view IdeaTray() {
  var page = 0
  live words = Vocabulary(lexicon.dictionary)
  live ideas = find_ideas(game.sheet, Aim {}, @words, most_ideas).map(lead => lead.idea)
  live pages = @ideas.size.ceil_div(ideas_shown)

  task start_at_the_best {
    restart on game.sheet

    @page = 0
  }

  <div class="tray" role="group" aria-label="Words that could come next">
    if @ideas.is_empty() {
      <p>"No next word was found that lets you both finish. Try rubbing out a few letters."</p>
    }
    for index, idea in @ideas if index / ideas_shown == @page key index {
      <IdeaButton idea={idea}/>
    }
    if @pages > 1 {
      <button
        class="ghost icon"
        aria-label="Other ideas"
        on.mousedown.prevent={}
        on.click={@page = (@page + 1) % @pages}
      >
        <Icon name={icons.refresh_cw}/>
      </button>
    }
  </div>
}

view IdeaButton(idea: Idea) {
  word = idea.word.utf8_lossy()

  <button
    class="plain idea"
    aria-label="Write {word}"
    on.click={
      game.take_idea(idea)
      Window.focus("calendar")
    }
  >
    <span class="mine">{word}</span>
    <span class="hers">{idea.as_traveler_reads(game.sheet, lexicon.dictionary)}</span>
  </button>
}
