// The page's one copy of the words.
import ./words/english { english }

pub live dictionary = english()
