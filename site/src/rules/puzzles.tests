import ../words/english { english }
import ./samples { sheet_of }
import ./verdict { judge }

test "every month can earn all three stamps, and its answer reads as it was meant" {
  dictionary = english()
  for month in Month.all {
    verdict = judge(sheet_of(month, sample_answer(month)), dictionary)
    expect verdict.stamps() == [:delivered, :monday_word, :secret_word]
    expect verdict.writer.words().map(word => word.text).join("-") == sample_answer(month)
  }
}
