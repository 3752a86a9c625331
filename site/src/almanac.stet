// Each month's album, and the changes that can add to one.
import ./lexicon
import ./old_saves
import ./rules/album { Album, Message }
import ./rules/calendar { Month }
import ./rules/own_words { OwnWords, Refusal }
import ./rules/sheet { Sheet }
import ./saves

// The stamps are worked out from the sheets, so the two can't disagree. Each is read with the own
// words that it was kept with, and not with today's, so that removing a word takes nothing away.
live saved_albums = Month.all.map(month => {
  texts = saves.kept_texts(month) + [old_saves.best_text(month) else ""]
  with_messages(Album(), texts.filter_map(text => Message.decode(month, text, lexicon.built_in)))
})

// An earlier release may have left a delivered sheet that wasn't the best, or that needed a word
// that has been listed since. Only full sheets are looked at, so that most keys judge none of them.
live full_drafts =
  Month.all.map(month => saves.sheet_of(month)).filter(sheet => sheet.first_blank_day() is none)

live albums = Month.all.map(month => {
  sheets = @full_drafts.filter(sheet => sheet.month == month)
  with_messages(@saved_albums[Int(month)], sheets.filter_map(sheet => message_of(sheet)))
})

pub fn message_of(sheet: Sheet) -> Message? {
  Message.of(sheet, lexicon.built_in, own: saves.own_words)
}

fn with_messages(take album: Album, messages: [Message]) -> Album {
  for message in messages { album.keep_if_first(message) }
  album
}

pub live stamp_count = @albums.sum(album => album.stamps().size)

pub fn album_of(month: Month) -> Album { @albums[Int(month)] }

// `message` is the sheet as a Message, if it's delivered.
pub fn save(sheet: Sheet, message: Message?) {
  // The albums go first, since one may be counting on the draft that this replaces.
  change_album(sheet.month, (edit album) => {
    if message is some(delivered) { album.keep_if_first(delivered) }
  })

  saves.set_sheet(sheet)
}

pub fn replace_kept(message: Message) {
  change_album(message.sheet.month, (edit album) => album.replace(message))
}

// Returns the reason if the word is refused.
pub fn add_word(typed: Str) -> Refusal? {
  claim never uses saves.set_sheet

  saves.read_own_words_again()
  var changed = copy saves.own_words
  refusal = changed.add(typed, lexicon.built_in)
  if refusal is none { save_words(changed) }
  refusal
}

pub fn remove_word(word: Str) {
  claim never uses saves.set_sheet

  saves.read_own_words_again()
  var changed = copy saves.own_words
  changed.remove(word)
  save_words(changed)
}

// An album may be counting on how a draft reads, so they're saved with the old words and the new.
fn save_words(own: OwnWords) {
  saves.read_kept_again()
  save_albums(@albums)
  saves.set_own_words(own)
  save_albums(@albums)
}

fn change_album(month: Month, change: fn(edit Album)) {
  saves.read_kept_again()
  var changed = copy @albums
  change(edit changed[Int(month)])
  save_albums(changed)
}

// Every month is written, which carries over what an earlier release left.
fn save_albums(changed: [Album]) {
  saves.set_kept_texts(month => texts_to_save(month, changed[Int(month)]))
}

// Another release may list other words, so a saved sheet that has no place today stays saved.
fn texts_to_save(month: Month, album: Album) -> List<Text> {
  placed = encode(album_of(month))
  encode(album) + saves.kept_texts(month).filter(text => not placed.has(text))
}

// The most stamps go first, so that a message that a new word lifts to another set displaces none.
fn encode(album: Album) -> List<Text> {
  album.messages().reversed().map(message => message.encode())
}
