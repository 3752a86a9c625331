// What a month keeps: its stamps, and the messages that earned them.
import test_tabs { BrowserTab, css, open_tab }
import ./helpers { open_month }

with test_tabs

const spoon = "SEND THE BREAD MY HEART DEAR SPOON"
const heat = "SEND THE BREAD MY HEART HEAT HEART"

fn open_february() -> BrowserTab {
  tab = open_tab("/")
  open_month(tab, "february")
  tab
}

fn write_afresh(tab: BrowserTab, text: Str) {
  if tab.is_enabled("Clear") { tab.click("Clear") }
  tab.paste("Calendar", text)
}

test "a message with the Monday stamp doesn't take away Her eyes only" {
  tab = open_february()
  write_afresh(tab, spoon)
  write_afresh(tab, heat)
  tab.reload()
  expect tab.count(css("[data-month=february] .earned")) == 3 and tab.is_visible("3 of 36 stamps")
  expect tab.texts(css(".stamps .earned strong")) == ["Delivered", "Monday word"]
}
