// How to play.
import widgets/dialog
import widgets/shortcuts
import ../keys
import ../lexicon

pub view Help(on.close) {
  <dialog.Dialog class="paper help" aria-labelledby="help-title" on.close={on.close()}>
    <h2 id="help-title" tabindex="-1" autofocus>"How to write to a time traveler"</h2>
    <p>
      "Fill the month with words, one letter to a day. She sees the same letters with every "
      "Monday missing, and hers must make words too. They can break in quite different places."
    </p>
    <dl class="example">
      <dt class="caption writer">"You write"</dt>
      <dd><span class="ribbon">"HO" <b>"T"</b></span> " " <span class="ribbon">"MEAT"</span></dd>
      <dt class="caption traveler">"She reads"</dt>
      <dd><span class="line">"HOME"</span> " " <span class="line">"AT"</span></dd>
    </dl>
    <ul>
      <li>
        "Gold ribbons are your words, and the line beneath them is hers. A flag marks the farthest day that whole words reach."
      </li>
      <li>
        "Write on any day, in any order: pick one, or use the arrow keys. To plan the Monday word first, pick a box under “Mondays spell”."
      </li>
      <li>"Space takes no day. It only tells the game where you meant your words to break."</li>
      <li>"To hide a word for her, split it with a Monday’s letter, as HOME is split above."</li>
      <li>
        "While a day is blank, each large stamp says “Still possible” if some way of filling the blanks earns it, or “Ruled out” if none does. It says “Can’t tell” if there are too many ways to try."
      </li>
      <li>
        "In Ideas, switch on Monday word, Her eyes only or both, and every idea keeps those stamps within reach. A key marks one that completes her word."
      </li>
      <li>
        "While you write down the Mondays, Ideas offers words for them to spell. Taking one fills just the blank Mondays."
      </li>
      <li>
        "A month keeps your first message for each set of stamps, until you choose to replace it."
      </li>
      <li>
        "The game knows {lexicon.built_in.entries.size.with_commas()} words. If you’re stuck, open Ideas."
      </li>
      <li>
        "To use a name, or a word that it lacks, add it to “My words”, under the calendar. It counts in every month, and goes with any link that uses it."
      </li>
    </ul>
    <shortcuts.Sheet class="wide-only" commands={keys.commands}/>
    <button class="primary" on.click={on.close()}>"Back to the calendar"</button>
  </dialog.Dialog>
}
