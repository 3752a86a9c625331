// A message travels in its link, so sending one needs no server.
import browser
import router
import widgets/toasts
import ./rules/album { Message }
import ./rules/calendar { Month }
import ./rules/own_words { OwnWords }
import ./rules/puzzles { sample_answer }
import ./rules/sheet { Sheet }

// An answer has a link of its own, since a friend may send the very same words.
pub live is_answer = router.query("answer") is not none and router.query("message") is none
pub live has_message = @is_answer or router.query("message") is not none

// `own` is the sender's words, which count for this sheet alone.
pub data Received { sheet: Sheet, own: OwnWords = OwnWords() }

// This is none if the link was damaged on its way.
pub live received = if @is_answer {
  answer_for(router.query("answer"))
} else {
  parse(router.query("month"), router.query("message"), router.query("words") else "")
}

fn parse(month: Text?, message: Text?, words: Str) -> Received? {
  sheet = try Sheet.decode(try Month.from_name(try month), try message)
  Received { sheet, own: try OwnWords.decode(words) }
}

fn answer_for(name: Text?) -> Received? {
  month = try Month.from_name(try name)
  Received { sheet: try Sheet.decode(month, sample_answer(month)) }
}

fn link_to(message: Message) -> Href {
  (month, sheet) = (message.sheet.month.name, message.sheet.encode())
  if message.own.list.is_empty() { return "?month={month}&message={sheet}" }
  "?month={month}&message={sheet}&words={message.own.encode()}"
}

pub fn link_to_answer(month: Month) -> Href { "?answer={month.name}" }

// The clipboard is behind a port, so that a test can have it refuse.
pub port Copier {
  try_copy(text: Str) within 1m -> copied | refused
}

pub data BrowserCopier {}

pub BrowserCopier is Copier {
  fn try_copy(self, text: Str) -> Copier.try_copy {
    if await Clipboard.write(text) { :copied } else { :refused }
  }
}

pub action copy_link(message: Message) {
  skip if running

  link = link_to(message)
  if await Copier.try_copy("{page_address()}{link}") is :copied {
    toasts.show("The link is copied. Whoever opens it can pull the lever too.", kind: :success)
  } else {
    router.push(link)
    toasts.show("This browser wouldn’t copy the link, so copy this page’s address.")
  }
}

fn page_address() -> Text { window.origin + router.url.cut('#').0.cut('?').0 }
