// The open month's kept messages. They come last on the page, so that they move nothing else.
import ../almanac
import ../game
import ../rules/album { Message }
import ./stamps { SmallStamps }

pub view KeptMessages() {
  messages = almanac.album_of(game.sheet.month).messages()

  if not messages.is_empty() {
    <section class="paper kept" aria-labelledby="kept-title">
      <header>
        <h2 id="kept-title" class="caption">"Kept messages"</h2>
        <p>"Pick one to put it on the calendar."</p>
      </header>
      <ul>
        for message in messages key message.stamps {
          <li><KeptMessage message={message}/></li>
        }
      </ul>
    </section>
  }
}

view KeptMessage(message: Message) {
  <button
    class="plain kept-message"
    aria-current={message.sheet == game.sheet}
    on.click={
      game.bring_back(message)
      Window.focus("calendar")
    }
  >
    <span class="text">{message.words.join(" ")}</span>
    <SmallStamps earned={message.stamps}/>
  </button>
}
