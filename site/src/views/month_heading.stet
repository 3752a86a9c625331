// The top of a calendar page, which is postmarked once its message is delivered.
import ../rules/calendar { Month, year }

pub view MonthHeading(month: Month, is_delivered: Bool, children: view()) {
  <header>
    <h2>"{month.title} " <span>{year}</span></h2>
    if is_delivered { <Postmark month={month}/> }
    children()
  </header>
}

view Postmark(month: Month) {
  <svg class="postmark" viewBox="0 0 130 80" aria-hidden="true">
    <circle cx="40" cy="40" r="37"/>
    <path d="M5 29h70M5 51h70"/>
    for y in 25..=55 by 10 { <path d="M82 {y}q6-6 12 0t12 0t12 0t11 0"/> }
    <text x="40" y="24">{month.title[..3].upper_ascii()}</text>
    <text x="40" y="44">"DELIVERED"</text>
    <text x="40" y="65">{year}</text>
  </svg>
}
