// The page's one copy of the words.
import ./rules/trie { Trie }
import ./words/english { english }

pub live dictionary = english()
pub live trie = Trie(@dictionary)
