// The words that the page reads with.
import ./links
import ./rules/own_words { OwnWords }
import ./rules/trie { Trie }
import ./words/english { english }

pub live built_in = english()
pub live dictionary = @built_in

// These are for the sheet on the screen. One that came in a link has only its sender's words.
live own_on_screen = links.received?.own else OwnWords()
pub live on_screen = @own_on_screen.added_to(@built_in)
pub live trie = Trie(@on_screen)
