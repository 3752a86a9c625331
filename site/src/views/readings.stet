// Spells out what each of them reads, and the letters that the traveler skips.
import icons { Icon }
import ../lexicon
import ../rules/calendar { Month, Reader, ordinal }
import ../rules/reading { Reading, Word }
import ../rules/sheet { Sheet, blank }
import ../rules/verdict { Verdict }

pub view Readings(sheet: Sheet, verdict: Verdict, is_editable: Bool, on.pick_monday: Int) {
  <section class="paper readings" aria-label="How it reads">
    <ReadingRow month={sheet.month} reader={:writer} reading={verdict.writer}/>
    <ReadingRow month={sheet.month} reader={:traveler} reading={verdict.traveler}/>
    <MondayRow
      sheet={sheet}
      is_word={verdict.spells_monday_word}
      is_editable={is_editable}
      on.pick={on.pick_monday(value)}
    />
  </section>
}

view ReadingRow(month: Month, reader: Reader, reading: Reading) {
  is_stuck = lexicon.trie.is_stuck(reading)

  <div class="reading {reader.name}" class.stuck={is_stuck}>
    <header>
      <h2 class="caption">
        if reader == :writer { "You read" } else { "She reads" }
      </h2>
      <p class="reach">
        <Icon name={if reading.is_whole() { icons.check } else { icons.flag_triangle_right }}/>
        {describe_reach(reading, is_stuck)}
      </p>
    </header>
    <p class="words">
      for index, word in reading.words() key index {
        <span class="word"><Letters month={month} word={word}/></span>
        " "
      }
      <span class="leftover"><Letters month={month} word={reading.leftover()}/></span>
    </p>
  </div>
}

fn describe_reach(reading: Reading, is_stuck: Bool) -> Text {
  if reading.is_whole() { return "Words all the way" }
  day = reading.farthest_day() else {
    return if is_stuck { "Stuck from the start" } else { "No whole word yet" }
  }

  if is_stuck { "Stuck after the {ordinal(day)}" } else { "Words reach the {ordinal(day)}" }
}

view Letters(month: Month, word: Word) {
  for index, day in word.days key index {
    <span class.skipped={month.is_monday(day)}>{word.text[index..index + 1]}</span>
  }
}

view MondayRow(sheet: Sheet, is_word: Bool, is_editable: Bool, on.pick: Int) {
  <div class="reading mondays">
    <header>
      <h2 class="caption">"Mondays spell"</h2>
      <p class="reach">
        if is_word {
          <Icon name={icons.check}/>
          "A word of their own"
        } else if sheet.monday_text().has(blank) {
          "Extra credit for a word"
        } else {
          "Not a listed word"
        }
      </p>
    </header>
    <p class="slots" class.is-word={is_word}>
      for day in sheet.month.mondays() {
        <button
          class="plain slot"
          disabled={not is_editable}
          aria-label="Write down from Monday the {ordinal(day)}"
          on.click={on.pick(day)}
        >
          if sheet.at(day) != blank { "{Char(sheet.at(day))}" }
        </button>
      }
    </p>
  </div>
}
