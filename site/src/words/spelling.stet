// The regular endings of English words.
//
// An entry in a word list is a headword such as "walk". "admit+" doubles its last letter before an
// ending, which a word of one syllable needs no mark for. "take/took/taken" gives its irregular
// forms, which replace a verb's past, a noun's plural or an adjective's comparisons.

pub type Kind = noun | verb | adjective | other

pub type Entry { pub readonly headword: Str, is_doubled: Bool, irregular: List<Str> }

pub fn Entry.parse(text: Str) -> Entry {
  (first, rest) = text.cut('/')
  headword = first.strip_suffix("+") else first
  Entry {
    headword,
    is_doubled: first.ends_with("+") or is_short_syllable(headword),
    irregular: if rest is some(forms) { forms.split('/').list() } else { [] },
  }
}

// Returns every form but the headword.
pub fn Entry.inflections(self, kind: Kind) -> List<Text> {
  var forms = @irregular.map(form => Text(form))
  is_regular = forms.is_empty()
  match kind {
    :noun => if is_regular { forms.push(@with_s()) }
    :verb => {
      if is_regular { forms.push(@with_ending("ed")) }
      forms += [@with_s(), @with_ing()]
    }
    :adjective => if is_regular { forms += [@with_ending("er"), @with_ending("est")] }
    :other => {}
  }

  forms
}

fn Entry.with_s(self) -> Text {
  if ["s", "x", "z", "ch", "sh"].any(end => @headword.ends_with(end)) { return "{@headword}es" }
  if stem_before_y(@headword) is some(stem) { "{stem}ies" } else { "{@headword}s" }
}

// This is for an ending that begins with an e.
fn Entry.with_ending(self, ending: Str) -> Text {
  if @headword.strip_suffix("e") is some(stem) { return "{stem}{ending}" }
  if stem_before_y(@headword) is some(stem) { "{stem}i{ending}" } else { "{@stem()}{ending}" }
}

fn Entry.with_ing(self) -> Text {
  if @headword.strip_suffix("ie") is some(stem) { return "{stem}ying" }
  keeps_e = ["ee", "oe", "ye"].any(end => @headword.ends_with(end))
  if not keeps_e and @headword.strip_suffix("e") is some(stem) { return "{stem}ing" }
  "{@stem()}ing"
}

fn Entry.stem(self) -> Text {
  if @is_doubled { "{@headword}{@headword[@headword.size - 1..]}" } else { @headword }
}

fn is_vowel(letter: u8) -> Bool { letter is 'a' | 'e' | 'i' | 'o' | 'u' }

// "carry" has such a stem, but "play" doesn't.
fn stem_before_y(word: Str) -> Str? {
  stem = try word.strip_suffix("y")
  if is_vowel(try stem.bytes.last()) { none } else { stem }
}

// That's one vowel and then one consonant, as in "stop".
fn is_short_syllable(word: Str) -> Bool {
  word.bytes.find_where(is_vowel) == word.size - 2
    and not is_vowel(word[word.size - 1])
    and not (word[word.size - 1] is 'w' | 'x' | 'y')
}
