// Each month, the inventor asks to read one word that her friend never wrote.
import ./calendar { Month }

pub table wanted_word(month: Month) -> Str {
  :january   => "COAT"
  :february  => "HEAT"
  :march     => "KITE"
  :april     => "RAIN"
  :may       => "ROSE"
  :june      => "BEACH"
  :july      => "TEA"
  :august    => "STAR"
  :september => "BOOK"
  :october   => "WITCH"
  :november  => "SOUP"
  :december  => "HOME"
}
