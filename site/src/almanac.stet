// Each month's album, and the changes that can add to one.
//
// An album has the first message for each set of stamps, taken from the month's saved messages,
// then its best from an earlier release, and then the sheet on its calendar. No stamp is saved.
// They're worked out from the sheets, so the two can't disagree.
import ./lexicon
import ./old_saves
import ./rules/album { Album, Message }
import ./rules/calendar { Month }
import ./rules/own_words { OwnWords, Refusal }
import ./rules/sheet { Sheet }
import ./saves

live albums = Month.all.map(month => {
  Album.of((@saved_messages + @calendar_messages).filter(message => message.sheet.month == month))
})

// Each is read with the own words that it was kept with, so removing a word takes nothing away.
live saved_messages = Month.all.flat_map(month => {
  texts = saves.kept_texts(month) + [old_saves.best_text(month) else ""]
  texts.filter_map(text => Message.decode(month, text, lexicon.built_in))
})

// These are read with today's words. One may not be saved as a message yet, if an earlier release
// left it or a word that it needs is new. Only full sheets are looked at, so most keys judge none.
live calendar_messages = saves.full_sheets.filter_map(sheet => message_of(sheet))

pub live stamp_count = @albums.sum(album => album.stamps().size)

pub fn album_of(month: Month) -> Album { @albums[Int(month)] }

pub fn message_of(sheet: Sheet) -> Message? {
  Message.of(sheet, lexicon.built_in, own: saves.own_words)
}

// `message` is the sheet as a Message, if it's delivered.
pub fn save(sheet: Sheet, message: Message?) {
  // The albums go first, since one may be counting on the sheet that this replaces.
  var changed = latest_albums()
  if message is some(delivered) { changed[Int(sheet.month)].keep_if_first(delivered) }
  save_albums(changed)
  saves.set_sheet(sheet)
}

pub fn replace_kept(message: Message) {
  var changed = latest_albums()
  changed[Int(message.sheet.month)].replace(message)
  save_albums(changed)
}

// Returns the reason if the word is refused.
pub fn add_word(typed: Str) -> Refusal? {
  claim never uses saves.set_sheet

  var changed = saves.latest_own_words()
  refusal = changed.add(typed, lexicon.built_in)
  if refusal is none { change_words_to(changed) }
  refusal
}

pub fn remove_word(word: Str) {
  claim never uses saves.set_sheet

  var changed = saves.latest_own_words()
  changed.remove(word)
  change_words_to(changed)
}

fn change_words_to(own: OwnWords) {
  // A calendar's message may need the old words, so it's saved while it still has them.
  with_old_words = latest_albums()
  save_albums(with_old_words)

  // This reads every calendar again, which changes the albums if one now earns other stamps.
  saves.set_own_words(own)
  with_new_words = @albums
  save_albums(with_new_words)
}

fn latest_albums() -> List<Album> {
  saves.read_kept_again()
  @albums
}

// Every month is written, which carries over what an earlier release left.
fn save_albums(changed: [Album]) {
  saves.set_kept_texts(month => changed[Int(month)].encode() + hidden_texts(month))
}

// These are saved, but have no place in the album. They stay, for a release that lists other words.
fn hidden_texts(month: Month) -> List<Text> {
  shown = album_of(month).encode()
  saves.kept_texts(month).filter(text => not shown.has(text))
}
