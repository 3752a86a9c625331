// Draws a month. The writer's words are ribbons behind the letters, and the traveler's are a line
// beneath them that hops over each Monday. When the traveler is the viewer, the Mondays fold away
// and the ribbons are hers.
import ../lexicon
import ../rules/calendar { Month, Reader }
import ../rules/pen { Pen }
import ../rules/reading { Reading }
import ../rules/sheet { Sheet, blank }
import ../rules/verdict { Verdict }

const day_width = 100
const day_height = 88
const heading_height = 30
const weekday_names: [Str; 7] = ["Sun", "Mon", "Tue", "Wed", "Thu", "Fri", "Sat"]

// A word is drawn one day at a time, so that it can wrap from Saturday to Sunday.
table Piece | ribbon: Literal                                    | line: Literal {
  alone     | "M36 20h28a23 23 0 0 1 0 46h-28a23 23 0 0 1 0-46z" | "M22 76H78"
  first     | "M36 20H101v46H36a23 23 0 0 1 0-46z"               | "M22 76H100"
  middle    | "M-1 20H101v46H-1z"                                | "M0 76H100"
  last      | "M-1 20H64a23 23 0 0 1 0 46H-1z"                   | "M0 76H78"
}

fn piece_on(day: Int, reading: Reading) -> Piece? {
  index = try reading.days.find(day)
  if index >= reading.reach() { return none }
  match (reading.cuts.has(index), reading.cuts.has(index + 1)) {
    (true, true) => :alone
    (true, false) => :first
    (false, false) => :middle
    (false, true) => :last
  }
}

fn is_unreadable(day: Int, reading: Reading) -> Bool {
  reading.leftover().days.has(day) and lexicon.trie.is_stuck(reading)
}

pub view MonthGrid(sheet: Sheet, verdict: Verdict, viewer: Reader, pen: Pen?, on.pick: Int) {
  month = sheet.month
  height = heading_height + month.weeks() * day_height + 2

  <svg
    viewBox="-2 0 {7 * day_width + 4} {height}"
    class.folded={viewer == :traveler}
    role="img"
    aria-label="The calendar for {month.title}"
  >
    for weekday, name in weekday_names key weekday {
      <Place weekday={weekday} y={0}><text class="weekday" x="50" y="19">{name}</text></Place>
    }
    for day in month.all_days() {
      <DayPlace month={month} day={day}>
        <rect
          class="tile"
          role="presentation"
          data-tile={day}
          width={day_width}
          height={day_height}
          on.click={on.pick(day)}
        />
        <text class="date" x="6" y="16">{day}</text>
      </DayPlace>
    }
    // The words come after all the tiles, so that no tile's edge is drawn across a ribbon.
    for day in month.all_days() {
      <DayPlace month={month} day={day}>
        <Writing day={day} sheet={sheet} verdict={verdict} viewer={viewer}/>
      </DayPlace>
    }
    if pen is some(held) and month.has_day(held.day) {
      <DayPlace month={month} day={held.day}><PenMark pen={held} sheet={sheet}/></DayPlace>
    } else {
      <rect class="focus-mark" x="-5" y="-3" width={7 * day_width + 10} height={height + 6} rx="8"/>
    }
  </svg>
}

view DayPlace(month: Month, day: Int, children: view()) {
  <Place weekday={month.weekday(day)} y={heading_height + month.week(day) * day_height}>
    children()
  </Place>
}

view Place(weekday: Int, y: Int, children: view()) {
  <g transform="translate({weekday * day_width} {y})">
    <g class="place" class.sunday={weekday == 0} class.monday={weekday == 1}>children()</g>
  </g>
}

view Writing(day: Int, sheet: Sheet, verdict: Verdict, viewer: Reader) {
  <g class="writing" data-day={day}>
    if piece_on(day, verdict.reading(viewer)) is some(piece) {
      <path class="ribbon {viewer.name} {piece.name}" d={piece.ribbon}/>
    }
    if piece_on(day, verdict.traveler) is some(piece) {
      <path class="line {piece.name}" d={piece.line}/>
    } else if sheet.month.is_monday(day)
        and piece_on(day - 1, verdict.traveler) is some(:first | :middle) {
      <path class="hop" d="M0 76Q50 60 100 76"/>
    }
    if is_unreadable(day, verdict.reading(viewer)) { <path class="blot" d={Piece.alone.ribbon}/> }
    if is_unreadable(day, verdict.traveler) {
      <path class="squiggle" d="M14 76q6-7 12 0t12 0t12 0t12 0t12 0t12 0"/>
    }
    if sheet.at(day) != blank {
      <text class="letter" key={sheet.at(day)} x="50" y="55">"{Char(sheet.at(day))}"</text>
    }
    if viewer == :writer {
      <Flag day={day} reader={:writer} reading={verdict.writer}/>
    }
    <Flag day={day} reader={:traveler} reading={verdict.traveler}/>
  </g>
}

view PenMark(pen: Pen, sheet: Sheet) {
  <g class="writing" data-day={pen.day}>
    <rect class="pen" x="1" y="1" width={day_width - 2} height={day_height - 2} rx="5"/>
    if sheet.at(pen.day) == blank { <path class="caret" d="M37 58h26"/> }
    if pen.direction == :down { <path class="pointer" d="M42 87h16l-8 9z"/> }
  </g>
}

// Marks the farthest day that whole words reach, unless they reach the end.
view Flag(day: Int, reader: Reader, reading: Reading) {
  if reading.farthest_day() == day and not reading.is_whole() {
    <path
      class="flag {reader.name}"
      d={if reader == :writer { "M84 30V4l15 6-15 6" } else { "M84 84V58l15 6-15 6" }}
    />
  }
}
