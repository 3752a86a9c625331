// What a month keeps: one message for each set of stamps that a sheet can earn.
import ./calendar { Month }
import ./dictionary { Dictionary }
import ./own_words { OwnWords }
import ./sheet { Sheet }
import ./verdict { Stamp, judge }

// Every set has Delivered, and comes after the sets that it includes.
pub table StampSet | has_monday_word: Bool | has_secret_word: Bool {
  delivered_alone  | false                 | false
  with_monday_word | true                  | false
  with_secret_word | false                 | true
  all_three        | true                  | true
}

table stamp_set(has_monday_word: Bool, has_secret_word: Bool) -> StampSet {
  false | false => :delivered_alone
  true  | false => :with_monday_word
  false | true  => :with_secret_word
  true  | true  => :all_three
}

pub fn StampSet.has(self, stamp: Stamp) -> Bool {
  match stamp {
    :delivered => true
    :monday_word => @has_monday_word
    :secret_word => @has_secret_word
  }
}

// A delivered sheet. Only `Message.of` makes one, so its stamps are always those that it earns.
pub type Message {
  pub readonly sheet: Sheet,
  pub readonly stamps: StampSet,
  // This is how the writer reads it.
  pub readonly words: List<Text>,
  // These are the writer's own words that it uses. They go wherever it's kept or sent.
  pub readonly own: OwnWords,
}

pub fn Message.of(sheet: Sheet, built_in: Dictionary, own: OwnWords = OwnWords()) -> Message? {
  claim if result is some(message) {
    message.sheet == sheet and every word in message.own.list { own.list.has(word) }
  }

  claim every dictionary: Dictionary {
    if own.join(built_in, dictionary) {
      if judge(sheet, dictionary) returns verdict {
        (result is not none) == verdict.earns(:delivered)
          and if result is some(message) {
            every stamp: Stamp { message.stamps.has(stamp) == verdict.earns(stamp) }
          }
      }
    }
  }

  // The words that go with it earn the same stamps, whatever becomes of the writer's list.
  claim every dictionary: Dictionary {
    if result is some(message) and message.own.join(built_in, dictionary) {
      if judge(sheet, dictionary) returns verdict {
        every stamp: Stamp { message.stamps.has(stamp) == verdict.earns(stamp) }
      }
    }
  }

  (verdict, used) = own.verdict_on(sheet, built_in)
  if not verdict.is_delivered() { return none }
  Message {
    sheet,
    stamps: stamp_set(verdict.earns(:monday_word), verdict.earns(:secret_word)),
    words: verdict.writer.words().map(word => word.text),
    own: used,
  }
}

// This is how a message is saved: its sheet, and any words of its own, as in "…-BLAKE+BLAKE-DARA".
pub fn Message.encode(self) -> Text {
  if @own.list.is_empty() { @sheet.encode() } else { "{@sheet.encode()}+{@own.encode()}" }
}

pub fn Message.decode(month: Month, text: Str, built_in: Dictionary) -> Message? {
  (sheet, own) = text.cut('+')
  Message.of(try Sheet.decode(month, sheet), built_in, own: try OwnWords.decode(own else ""))
}

pub type Album { by_set: Map<StampSet, Message> }
  claim every set, message in @by_set { message.stamps == set }
  // Nothing takes a stamp away.
  claim every method {
    every stamp: Stamp { not (old self).holds(stamp) or @holds(stamp) }
  }
  // Only `replace` changes a message once it's kept.
  claim every method except [replace] {
    every set, message in old @by_set { @kept_for(set) == message }
  }

pub fn Album.new() -> Album {
  claim every set: StampSet { result.kept_for(set) is none }

  Album { by_set: Map() }
}

// Keeps the first message for each set of stamps.
pub fn Album.of(messages: [Message]) -> Album {
  claim every set: StampSet {
    result.kept_for(set) == messages.first_where(message => message.stamps == set)
  }

  var album = Album()
  for message in messages { album.keep_if_first(message) }
  album
}

pub fn Album.kept_for(self, set: StampSet) -> Message? { @by_set.get(set) }

// Finds a kept message with the same stamps but another sheet.
pub fn Album.rival_of(self, message: Message?) -> Message? {
  claim every kept: Message {
    (result == kept)
      == (message is some(open) and @kept_for(open.stamps) == kept and kept.sheet != open.sheet)
  }

  mine = try message
  kept = try @kept_for(mine.stamps)
  if kept.sheet == mine.sheet { none } else { kept }
}

pub fn Album.messages(self) -> List<Message> {
  claim every message in result { @kept_for(message.stamps) == message }
  claim every _, message in @by_set { result.has(message) }

  StampSet.all.filter_map(set => @kept_for(set))
}

// The most stamps go first, so that a message that a new word lifts to another set displaces none.
pub fn Album.encode(self) -> List<Text> { @messages().reversed().map(message => message.encode()) }

spec fn Album.holds(self, stamp: Stamp) -> Bool {
  any _, message in @by_set { message.stamps.has(stamp) }
}

pub fn Album.stamps(self) -> List<Stamp> {
  claim every stamp: Stamp { result.has(stamp) == @holds(stamp) }
  claim result.size == Stamp.all.count(stamp => @holds(stamp))

  Stamp.all.filter(stamp => @by_set.any((set, _) => set.has(stamp)))
}

pub fn Album.keep_if_first(edit self, message: Message) {
  claim every set: StampSet {
    @kept_for(set)
      == if set == message.stamps and (old self).kept_for(set) is none {
        some(message)
      } else {
        (old self).kept_for(set)
      }
  }

  _ = @by_set.get_or_insert(message.stamps, message)
}

pub fn Album.replace(edit self, message: Message) {
  claim @kept_for(message.stamps) == message
  claim every set: StampSet {
    set == message.stamps or @kept_for(set) == (old self).kept_for(set)
  }

  @by_set[message.stamps] = message
}
