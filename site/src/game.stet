// The state of the game.
import ./rules/sheet { Sheet }
import ./rules/verdict { judge }
import ./words/english { english }

pub live dictionary = english()

pub var sheet = Sheet.decode(:january, "HELLO-FRIEND") else panic("the greeting fits January")
pub live verdict = judge(@sheet, @dictionary)
