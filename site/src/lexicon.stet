// The words that the page reads with.
import ./links
import ./rules/trie { Trie }
import ./saves
import ./words/english { english }

pub live built_in = english()
pub live dictionary = saves.own_words.added_to(@built_in)

// These are for the sheet on the screen. One that came in a link has only its sender's words.
live own_on_screen = links.received?.own else saves.own_words
pub live on_screen = @own_on_screen.added_to(@built_in)
pub live trie = Trie(@on_screen)
