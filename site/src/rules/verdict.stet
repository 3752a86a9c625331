// Judges a sheet: how it reads to each of them, and which stamps it earns.
import ./calendar { Reader }
import ./dictionary { Dictionary }
import ./division { Taste, includes, is_division, is_rival, keeps_to }
import ./puzzles { wanted_word }
import ./reading { Reading, divides_completely }
import ./sheet { Sheet, blank }

pub type Stamp = delivered | monday_word | secret_word

// The inventor's word is `given_away` if it's spelled out anywhere in the writer's text.
pub type Secret = missing | given_away | hidden

pub data Verdict { writer: Reading, traveler: Reading, spells_monday_word: Bool, secret: Secret }

spec fn is_best_reading(reading: Reading, text: [u8], dictionary: Dictionary) -> Bool {
  reading.text == text and is_division(reading.cuts, text, dictionary) and every cuts: List<Int> {
    if is_division(cuts, text, dictionary) { cuts[cuts.size - 1] <= reading.reach() }
  }
}

pub fn judge(sheet: Sheet, dictionary: Dictionary) -> Verdict {
  spec is_readable = divides_completely(sheet.text_for(:writer), dictionary)
    and divides_completely(sheet.text_for(:traveler), dictionary)
  claim result.earns(:delivered) == is_readable
  claim result.earns(:monday_word) == (is_readable and dictionary.has(sheet.monday_text()))

  // The third stamp needs her word whole, as one of those that she reads, and never written out.
  spec is_written_out = sheet.text_for(:writer).contains(wanted_word(sheet.month))
  spec is_read = includes(result.traveler.cuts, sheet.text_for(:traveler), wanted_word(sheet.month))
  claim result.earns(:secret_word) == (is_readable and is_read and not is_written_out)
  claim (result.secret == :given_away) == is_written_out
  claim (result.secret == :hidden) == (is_read and not is_written_out)

  // The stamp is never lost to the choice of a division: if she could read her word, she does.
  claim every cuts: List<Int> {
    if is_rival(cuts, result.traveler.cuts, sheet.text_for(:traveler), dictionary)
        and includes(cuts, sheet.text_for(:traveler), wanted_word(sheet.month)) {
      is_read
    }
  }

  // If words can get as far without running across one of the writer's spaces, these do.
  claim every cuts: List<Int> {
    if is_rival(cuts, result.writer.cuts, sheet.text_for(:writer), dictionary)
        and keeps_to(cuts, sheet.spaces()) {
      keeps_to(result.writer.cuts, sheet.spaces())
    }
  }

  claim is_best_reading(result.writer, sheet.text_for(:writer), dictionary)
  claim is_best_reading(result.traveler, sheet.text_for(:traveler), dictionary)
  claim result.writer.days == sheet.month.days_seen_by(:writer)
  claim result.traveler.days == sheet.month.days_seen_by(:traveler)
  claim result.spells_monday_word == dictionary.has(sheet.monday_text())

  // Nothing is ever awarded for a message that one of them can't read.
  claim every stamp: Stamp {
    if result.earns(stamp) { is_readable }
  }

  // A delivered month has a letter on every day.
  claim if result.earns(:delivered) {
    every day in 1..=sheet.month.days { sheet.at(day) != blank }
  }

  wanted = wanted_word(sheet.month)
  writer = Reading(sheet, :writer, dictionary, Taste { intended_cuts: sheet.spaces() })
  traveler = Reading(sheet, :traveler, dictionary, Taste { wanted: wanted.bytes })
  Verdict {
    writer,
    traveler,
    spells_monday_word: dictionary.has(sheet.monday_text()),
    secret: find_secret(wanted, writer, traveler),
  }
}

fn find_secret(wanted: Str, writer: Reading, traveler: Reading) -> Secret {
  if writer.text.contains(wanted) { return :given_away }
  if traveler.words().any(word => word.text == wanted) { :hidden } else { :missing }
}

pub fn Verdict.reading(self, reader: Reader) -> read Reading {
  match reader {
    :writer => @writer
    :traveler => @traveler
  }
}

pub fn Verdict.is_delivered(self) -> Bool { @writer.is_whole() and @traveler.is_whole() }

pub fn Verdict.earns(self, stamp: Stamp) -> Bool {
  @is_delivered() and match stamp {
    :delivered => true
    :monday_word => @spells_monday_word
    :secret_word => @secret == :hidden
  }
}

pub fn Verdict.stamps(self) -> List<Stamp> {
  claim every stamp: Stamp { result.has(stamp) == @earns(stamp) }

  Stamp.all.filter(stamp => @earns(stamp))
}
