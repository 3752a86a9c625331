// Each month's puzzle: the word that the inventor wants to read, and one answer that hides it.
import ./calendar { Month }

pub table wanted_word(month: Month) -> Str {
  :january   => "COAT"
  :february  => "HEAT"
  :march     => "KITE"
  :april     => "RAIN"
  :may       => "ROSE"
  :june      => "BEACH"
  :july      => "TEA"
  :august    => "STAR"
  :september => "BOOK"
  :october   => "WITCH"
  :november  => "SOUP"
  :december  => "HOME"
}

// Each of these earns all three stamps, which shows that every month can be done.
pub table sample_answer(month: Month) -> Str {
  :january   => "MY-FRIEND-COME-TO-THE-COAST-TAKE-HEART"
  :february  => "SEND-THE-BREAD-MY-HEART-DEAR-HEART"
  :march     => "BRING-WINE-DEAR-MY-KITTEN-OWES-ME-SOUP"
  :april     => "SEND-SOUP-PLEASE-I-SAW-A-RAT-IN-THE-TEA"
  :may       => "DEAR-FRIEND-ROUSE-ME-AT-TEN-DEAR-SMILE"
  :june      => "HOW-STRANGE-MEET-ME-AT-DAWN-BLEACH-IT"
  :july      => "BE-GOOD-DEAR-I-ATE-RADISH-MEET-ME-AT-TEN"
  :august    => "MIND-THAT-STAIR-TAKE-HEART-GOOD-NIGHT"
  :september => "WAIT-BY-A-BROOK-BE-GOOD-DEAR-SEND-WINE"
  :october   => "TEA-WITH-CHARM-GOOD-NEWS-SWEET-DREAMS"
  :november  => "FAREWELL-SO-CUP-YOUR-HANDS-GOOD-NEWS"
  :december  => "STAY-WARM-I-MADE-HOT-MEAT-I-WAIT-SO-LONG"
}
