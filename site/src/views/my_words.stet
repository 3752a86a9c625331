// The player's own words, with a box to add one.
import ../almanac
import ../focus
import ../rules/own_words { Refusal, fewest_letters, most_letters, most_words }
import ../saves

// `is_typing` is true while the box has the focus.
pub view MyWords(edit is_typing: Bool) {
  var typed = ""
  var refusal: Refusal? = none
  live words = saves.own_words.list.map(word => word.utf8_lossy())

  fn add() {
    @refusal = almanac.add_word(@typed)
    if @refusal is none { @typed = "" }
    Window.focus("new-word")
  }

  fn remove(word: Str) {
    almanac.remove_word(word)
    @refusal = none
  }

  <section class="paper my-words" aria-labelledby="my-words-title" tabindex="-1">
    <header>
      <h2 id="my-words-title" class="caption">"My words"</h2>
      <form on.submit={add()}>
        <input
          id="new-word"
          aria-label="A word of your own"
          aria-describedby="new-word-note"
          aria-invalid={@refusal is not none}
          autocomplete="off"
          autocapitalize="characters"
          spellcheck="false"
          value={edit @typed}
          on.input={@refusal = none}
          on.focus={@is_typing = true}
          on.blur={@is_typing = false}
        />
        <button class="small" on.mousedown={focus.stay_put(event)}>"Add"</button>
      </form>
      <p id="new-word-note" role="status">
        if @refusal is some(reason) {
          <span class="refusal">{explain(reason)}</span>
        } else if @words.is_empty() {
          "Add a name, or a word that the game lacks."
        } else {
          "You have {@words.size} of {most_words}. They count in every month."
        }
      </p>
    </header>
    if not @words.is_empty() {
      <ul>
        for word in @words {
          <li>
            <span class="own-word">{word}</span>
            <button
              class="ghost small"
              aria-label="Remove {word}"
              on.mousedown={focus.stay_put(event)}
              on.click={remove(word)}
            >
              "Remove"
            </button>
          </li>
        }
      </ul>
    }
  </section>
}

fn explain(refusal: Refusal) -> Text {
  match refusal {
    :empty => "Type a word first."
    :not_letters => "Use only the letters A to Z, with no spaces."
    :too_short => "A word needs at least {fewest_letters} letters."
    :too_long => "A word can have {most_letters} letters at most."
    :built_in => "The game already lists that word."
    :already_mine => "That’s already one of your words."
    :full => "The list holds {most_words} words at most. Remove one first."
  }
}
