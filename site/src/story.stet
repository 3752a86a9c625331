// What the inventor writes each month: a note that asks for her word, and her thanks for it.
import ./rules/calendar { Month }

pub table note(month: Month) -> Str {
  :january   => "Fiend, am I? The machine works, but it is bitterly cold between Sunday and Tuesday."
  :february  => "The boiler has gone out. I am told that it happened on a Monday."
  :march     => "There is a splendid gale in the gap where Monday was. It seems a pity to waste it."
  :april     => "It has poured on every Monday this spring, and I have missed it all."
  :may       => "They tell me that the garden was at its best on Monday. It always is."
  :june      => "Six days to the week, and every one of them at the workbench. I need a holiday."
  :july      => "The grocer calls only on Mondays, and the caddy is quite empty."
  :august    => "I have slept through the meteors again, if one can call it sleeping."
  :september => "The lending library has moved its opening day. You may guess to which."
  :october   => "The village has noticed that I vanish once a week. What are they calling me?"
  :november  => "I caught a chill on Sunday night, and had no day in which to stay in bed."
  :december  => "I find that I miss Mondays, and whoever is in them. Tell me where to steer."
}

pub table thanks(month: Month) -> Str {
  :january   => "It fits beautifully, and has a pocket for the spanner."
  :february  => "I can feel my fingers again. Have a heart, and write in March."
  :march     => "It went up on Sunday and came down on Tuesday, very puzzled."
  :april     => "I am soaked to the skin, and could not be happier."
  :may       => "By any other spelling it would smell as sweet."
  :june      => "There is sand in the gears, and I don’t mind a bit."
  :july      => "Milk, no sugar, no Monday. You remembered."
  :august    => "I have made a wish on it. It concerns the boiler."
  :september => "Every seventh page is missing, so I feel quite at home."
  :october   => "How flattering! I have ordered a hat."
  :november  => "Just what the doctor would have ordered, had I been there to ask."
  :december  => "I have switched the machine off. Come to tea on Monday."
}
