// The lemma behind the claim that her word is never ruled out while it could be hidden.
part of prospects

proof fn is_hidden_somewhere(sheet: Sheet, finish: Sheet, aim: Aim, dictionary: Dictionary) {
  require aim.secret_word and is_finish(finish, sheet, aim, dictionary)
  claim can_hide(sheet)

  prove not finish.spells_out(wanted_word(sheet.month))
  prove any at in 0..31 { reads_at(finish, at) }
  prove every at in 0..31 {
    if reads_at(finish, at) { can_hide(sheet) }
  } by {
    if reads_at(finish, at) { has_a_place(sheet, finish, at) }
  }
}
