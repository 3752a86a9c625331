// Sending a month in a link, and opening a link or an answer.
import test_tabs { css, open_tab }
import ./helpers {
  days_with, kept_messages, letters, open_month, open_with, reaches, stamps_in, type_keys, words_of,
  write_in,
}
import ./rules/puzzles { sample_answer }
import ./samples { dear_blake }

with test_tabs

test "a copied link shows a friend the same message, with its spaces" {
  tab = open_tab("/?from=somewhere#top")
  write_in(tab, "may", "dear friend rouse me at ten dear smile")
  tab.click("Copy link")
  link = tab.copied() else panic("nothing was copied")
  (page, some(query)) = link.cut('?') else panic("the link has no query")
  expect page.starts_with("http")
    and query == "month=may&message=DEAR-FRIEND-ROUSE-ME-AT-TEN-DEAR-SMILE"

  friend = open_tab("/?{query}", browser: "friend")
  expect friend.is_visible("May 1895") and friend.count(css(".stamps .earned")) == 3
  expect words_of(friend, "writer") == "DEAR FRIEND ROUSE ME AT TEN DEAR SMILE"
  expect words_of(friend, "traveler") == "DEAR FIEND ROSE MEAT ENDEAR MILE"
  friend.click("See it her way")
  expect days_with(friend, ".ribbon.traveler.first") == [1, 5, 11, 16, 21, 28]
}

type RefusingCopier {}

RefusingCopier is Copier {
  fn try_copy(self, _text: Str) -> Copier.try_copy { :refused }
}

test "if the browser won't copy the link, it's put in the address bar"
    with Copier = RefusingCopier {} {
  tab = open_with("may", "dear friend rouse me at ten dear smile")
  tab.click("Copy link")
  expect tab.address() == "/?month=may&message=DEAR-FRIEND-ROUSE-ME-AT-TEN-DEAR-SMILE"
  expect tab.has_text(css(".toast"), "copy this page’s address") and tab.copied() is none
  tab.click("Write my own")
  expect words_of(tab, "writer") == "DEAR FRIEND ROUSE ME AT TEN DEAR SMILE"
}

test "a link is judged by its letters, and shows just the stamps that they earn" {
  (ending, earned) = each(("CHAIR", 0), ("SPOON", 2), ("HEART", 3))
  tab = open_tab("/?month=february&message=SEND-THE-BREAD-MY-HEART-DEAR-{ending}")
  expect tab.count(css(".stamps .earned")) == earned
  expect tab.count(css(".postmark")) == min(earned, 1)
}

test "each month links to its own answer" {
  tab = open_tab("/")
  open_month(tab, "december")
  tab.click("See an answer")
  expect words_of(tab, "writer") == "STAY WARM I MADE HOT MEAT I WAIT SO LONG"
  expect tab.is_visible("December 1895") and tab.count(css(".stamps .earned")) == 3
}

test "reading an answer earns nothing, and leaves the player's own sheet alone" {
  tab = open_tab("/")
  type_keys(tab, "s")
  tab.click("See an answer")
  expect words_of(tab, "writer") == "MY FRIEND COME TO THE COAST TAKE HEART"
  type_keys(tab, "zz")
  tab.paste("See it her way", "zz")
  tab.click("Write my own")
  expect letters(tab) == "HELLOFRIENDS" and tab.is_visible("0 of 36 stamps")
}

test "an answer isn't said to have been left by someone, and keeps nothing" {
  tab = open_tab("/")
  open_month(tab, "february")
  tab.click("See an answer")
  expect tab.has_text(css("main"), "This is one possible answer for February.")
  expect not tab.has_text(css("main"), "Someone left")
  tab.click("Write my own")
  expect tab.is_visible("February 1895") and letters(tab) == ""
  expect kept_messages(tab) == [] and tab.is_visible("0 of 36 stamps")
}

test "every month's answer is called one, and the same words from a friend are a message" {
  set_time_limit(480s)
  tab = open_tab("/")
  for month in Month.all {
    open_month(tab, month.name)
    tab.click("See an answer")
    expect words_of(tab, "writer") == sample_answer(month).replace("-", " ")
    expect tab.has_text(css("main"), "one possible answer for {month.title}")
    expect not tab.has_text(css("main"), "Someone left")

    tab.visit("/?month={month.name}&message={sample_answer(month)}")
    expect tab.has_text(css("main"), "Someone left this message for a time traveler.")
    expect not tab.has_text(css("main"), "answer")
    tab.click("Write my own")
    expect kept_messages(tab) == [] and tab.is_visible("0 of 36 stamps")
  }
}

test "a link is read with the words that it carries, for as long as it's open" {
  blake = "/?month=february&message=SEND-THE-BREAD-MY-HEART-DEAR-BLAKE"
  tab = open_tab("{blake}&words=BLAKE")
  expect words_of(tab, "writer") == dear_blake
  expect stamps_in(tab, ".stamps") == [:delivered, :secret_word]
  tab.click("Write my own")
  type_keys(tab, " zelda")
  expect reaches(tab)[0].starts_with("Stuck")

  tab.visit(blake)
  expect reaches(tab)[0] == "Stuck after the 23rd" and stamps_in(tab, ".stamps") == []
  tab.visit("/?month=may&message=ZELD&words=BREAD-ZELDA")
  expect reaches(tab)[0] == "No whole word yet"
}

test "a message comes before an answer in the same link" {
  tab = open_tab("/?answer=may&month=june&message=HOT-MEAT")
  expect tab.is_visible("June 1895") and words_of(tab, "writer") == "HOT MEAT"
  expect tab.has_text(css("main"), "Someone left this message")
}

test "a link's words may be in either case, but its message has to be in capitals" {
  tab = open_tab("/?month=may&message=ZELDA&words=zelda")
  expect words_of(tab, "writer") == "ZELDA" and words_of(tab, "traveler") == "ZELDA"
  tab.visit("/?month=june&message=hot-meat")
  expect tab.has_text(css("main"), "Its link is damaged")
}

test "a link whose words are damaged says so" {
  words = each("O'NEIL", "X", "AL-", "ZO%C3%8B", "WOLFESCHLEGEL")
  expect open_tab("/?month=may&message=HI&words={words}").has_text(css("main"), "is damaged")
}

test "a damaged link says so" {
  query = each("month=may&message=1+1", "month=smarch&message=HI", "message=HI", "answer=smarch")
  tab = open_tab("/?{query}")
  expect tab.has_text(css("main"), "Its link is damaged")
  tab.click("Write my own")
  expect letters(tab) == "HELLOFRIEND"
}
