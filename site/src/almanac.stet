// What the browser keeps between visits: each month's sheet as it was left, its album, and the
// player's own words.
import json { Json }
import storage
import ./rules/album { Album, Message }
import ./rules/calendar { Month }
import ./rules/own_words { OwnWords, Refusal }
import ./rules/sheet { Sheet }
import ./lexicon

// This maps a month's name to an encoded sheet.
data Sheets { by_month: Map<Text, Text> = Map() }
Sheets is Json

// This maps a month's name to its kept messages, encoded.
data Albums { by_month: Map<Text, List<Text>> = Map() }
Albums is Json

// The first release saved in :local. What it left there stands in until each slot's next save.
live old_drafts = storage.slot("drafts", Sheets {})
live old_bests = storage.slot("bests", Sheets {})
live old_bookmark = storage.slot("month", "")

live drafts = storage.slot("drafts", @old_drafts.value, area: :unsent)
live kept = storage.slot("kept", Albums {}, area: :unsent)
live bookmark = storage.slot("month", @old_bookmark.value, area: :unsent)
live saved_words = storage.slot("words", "", area: :unsent)

// What a crash took from :unsent comes back a moment after the page opens, but not to a slot that
// has been saved by then. Stet doesn't say when that's over, and only answers a call about files
// afterward, so this asks for one that's never stored. test/crash.mjs checks that order.
pub fn wait_for_recovery() { _ = await Storage.get_file("none") }

pub live own_words = OwnWords.decode(@saved_words.value) else OwnWords()

// Earlier releases kept one best sheet for each month. This is only read.
live bests = storage.slot("bests", @old_bests.value, area: :unsent)

// The stamps are worked out from the sheets, so the two can't disagree. Each is read with the own
// words that it was kept with, and not with today's, so that removing a word takes nothing away.
live saved_albums = Month.all.map(month => {
  texts = kept_texts(month) + [@bests.value.by_month.get(month.name) else ""]
  with_messages(Album(), texts.filter_map(text => Message.decode(month, text, lexicon.built_in)))
})

// An earlier release may have left a delivered sheet that wasn't the best, or that needed a word
// that has been listed since. Only full sheets are looked at, so that most keys judge none of them.
live full_drafts =
  Month.all.map(month => draft(month)).filter(sheet => sheet.first_blank_day() is none)

live albums = Month.all.map(month => {
  sheets = @full_drafts.filter(sheet => sheet.month == month)
  with_messages(@saved_albums[Int(month)], sheets.filter_map(sheet => message_of(sheet)))
})

pub fn message_of(sheet: Sheet) -> Message? { Message.of(sheet, lexicon.built_in, own: @own_words) }

fn with_messages(take album: Album, messages: [Message]) -> Album {
  for message in messages { album.keep_if_first(message) }
  album
}

pub live stamp_count = @albums.sum(album => album.stamps().size)

pub fn album_of(month: Month) -> Album { @albums[Int(month)] }

fn kept_texts(month: Month) -> List<Text> { @kept.value.by_month.get(month.name) else [] }

// January begins with a greeting, to show how the game goes.
pub fn draft(month: Month) -> Sheet {
  text = @drafts.value.by_month.get(month.name)
    else if month == :january { "HELLO-FRIEND" } else { "" }
  Sheet.decode(month, text) else Sheet(month)
}

// `message` is the sheet as a Message, if it's delivered.
pub fn save(sheet: Sheet, message: Message?) {
  // The albums go first, since one may be counting on the draft that this replaces.
  change_album(sheet.month, (edit album) => {
    if message is some(delivered) { album.keep_if_first(delivered) }
  })

  @drafts.change(it => it.by_month[sheet.month.name] = sheet.encode())
}

pub fn replace_kept(message: Message) {
  change_album(message.sheet.month, (edit album) => album.replace(message))
}

// Returns the reason if the word is refused.
pub fn add_word(typed: Str) -> Refusal? {
  claim never uses save

  @saved_words.read_again()
  var changed = copy @own_words
  refusal = changed.add(typed, lexicon.built_in)
  if refusal is none { save_words(changed) }
  refusal
}

pub fn remove_word(word: Str) {
  claim never uses save

  @saved_words.read_again()
  var changed = copy @own_words
  changed.remove(word)
  save_words(changed)
}

// An album may be counting on how a draft reads, so they're saved with the old words and the new.
fn save_words(own: OwnWords) {
  @kept.read_again()
  save_albums(@albums)
  @saved_words.set(own.encode())
  save_albums(@albums)
}

fn change_album(month: Month, change: fn(edit Album)) {
  // A tab that was asleep may not have heard what another has kept.
  @kept.read_again()
  var changed = copy @albums
  change(edit changed[Int(month)])
  save_albums(changed)
}

// Every month is written, which carries over what an earlier release left.
fn save_albums(changed: [Album]) {
  by_month =
    Map.of(Month.all, other => (Text(other.name), texts_to_save(other, changed[Int(other)])))
  if by_month != @kept.value.by_month { @kept.set(Albums { by_month }) }
}

// Another release may list other words, so a saved sheet that has no place today stays saved.
fn texts_to_save(month: Month, album: Album) -> List<Text> {
  placed = encode(album_of(month))
  encode(album) + kept_texts(month).filter(text => not placed.has(text))
}

// The most stamps go first, so that a message that a new word lifts to another set displaces none.
fn encode(album: Album) -> List<Text> {
  album.messages().reversed().map(message => message.encode())
}

pub fn last_opened() -> Month { Month.from_name(@bookmark.value) else :january }

pub fn note_opened(month: Month) { @bookmark.set(month.name) }
