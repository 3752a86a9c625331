// The open month's kept messages. They come last on the page, so that they move nothing else.
import icons { Icon }
import ../almanac
import ../focus
import ../game
import ../rules/album { Message }
import ../saves
import ./stamps { SmallStamps }

pub view KeptMessages() {
  messages = almanac.album_of(game.sheet.month).messages()
  missing = messages
    .filter(message => message.sheet == game.sheet)
    .flat_map(message => message.own.list)
    .filter(word => not saves.own_words.list.has(word))

  if not messages.is_empty() {
    <section class="paper kept" aria-labelledby="kept-title">
      <header>
        <h2 id="kept-title" class="caption">"Kept messages"</h2>
        if game.replaceable is none and missing.first() is some(word) {
          <p>"This one was kept with {word.utf8_lossy()}, which is no longer in My words."</p>
        } else if game.replaceable is none {
          <p>"Pick one to put it on the calendar."</p>
        } else {
          <p id="offer">"Your sheet can replace the one with the same stamps."</p>
          <button
            class="small"
            aria-describedby="offer"
            on.click={
              game.keep_this_one()
              focus.to_calendar()
            }
          >
            <Icon name={icons.bookmark}/>"Keep this one"
          </button>
        }
      </header>
      <ul>
        for message in messages key message.stamps {
          <li><KeptMessage message={message}/></li>
        }
      </ul>
    </section>
  }
}

view KeptMessage(message: Message) {
  <button
    class="plain kept-message"
    class.replaceable={game.replaceable == message}
    aria-current={message.sheet == game.sheet}
    on.click={
      game.bring_back(message)
      focus.to_calendar()
    }
  >
    <span class="text">{message.words.join(" ")}</span>
    <SmallStamps earned={message.stamps}/>
  </button>
}
