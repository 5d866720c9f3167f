// The bottom of a gown as time passes. Its cloth hangs from the top, and steps up at each cut.
//
// The listed sizes may have been edited since a wedding, so where they disagree, the weddings win.
import locale
import time
import ../../src/workroom { GownPlan, Turn }

// The plot, in the drawing's own units. It's only wider than usual if its labels need that.
const left = 10
const usual_width = 740
const shortest_y = 70
const longest_y = 180
const axis_y = 222

const label_width = 58  // of a length or a month
const beside_number = 12

// Time runs evenly from each mark to the next. There's one at each end, and at each wedding.
data Mark { day: Int, x: Int }
data Scale { marks: List<Mark>, shortest: Int, longest: Int }

// The days from one mark to the next, and the room that its labels need.
data Stretch { days: Int, least_width: Int }

fn Scale.new(plan: GownPlan, first: Turn, last: Turn) -> Scale {
  margin = max(3, (day_of(last) - day_of(first)) / 8)
  last_day = day_of(last) + plan.listing.sizing.cleaning_days + margin
  var stretches: List<Stretch> = [Stretch { days: margin, least_width: label_width }]
  for i, turn in plan.turns {
    until = if plan.turns.get(i + 1) is some(next) { day_of(next) } else { last_day }
    stretches.push(Stretch { days: until - day_of(turn), least_width: room_for_labels(turn) })
  }

  var marks: List<Mark> = [Mark { day: day_of(first) - margin, x: left }]
  for i, width in widths_of(stretches) {
    marks.push(Mark { day: marks[i].day + stretches[i].days, x: marks[i].x + width })
  }

  Scale {
    marks,
    shortest: last.fitting.hem,
    longest: max(plan.listing.sizing.length, first.fitting.hem),
  }
}

// Short stretches are widened for their labels, and long ones give way. They only do so up to a
// point, so that a long wait still looks long, and then the chart scrolls.
fn widths_of(stretches: [Stretch]) -> List<Int> {
  all_days = stretches.sum(it => it.days)
  var room = usual_width
  loop {
    widths = stretches.map(it => max(it.least_width, room * it.days / all_days))
    if widths.sum() <= usual_width or room <= usual_width / 3 { return widths }
    room -= 5
  }
}

fn room_for_labels(turn: Turn) -> Int {
  labels = [first_name(turn), hem_label(turn), changes_label(turn) else ""]
  2 * beside_number + (labels.map(label => text_width(label)).max() else 0)
}

// The font is the reader's own, so this errs on the wide side.
fn text_width(text: Str) -> Int {
  var width = 0
  for c in text.chars {
    width += if c is 'a'..='l' | 'n'..='v' | 'x'..='z' | '0'..='9' | ' ' { 9 } else { 14 }
  }

  width
}

fn first_name(turn: Turn) -> Text {
  if turn.is_unnamed { turn.name } else { turn.name.trim().cut(' ').0 }
}

fn hem_label(turn: Turn) -> Text { "{turn.fitting.hem} cm" }

fn changes_label(turn: Turn) -> Text? {
  if turn.changes.count == 0 { none } else { turn.changes.count.with_noun("change", "changes") }
}

fn Scale.start(self) -> Mark { @marks[0] }
fn Scale.end(self) -> Mark { @marks[@marks.size - 1] }

// The day has to be after the start, or on it.
fn Scale.x(self, day: Int) -> Int {
  at = @marks.partition_point(mark => mark.day <= day)
  (from, to) = (@marks[at - 1], @marks.get(at) else return @end().x)
  from.x + (to.x - from.x) * (day - from.day) / (to.day - from.day)
}

// The scale spans at least 10 cm, so that a small cut looks small.
fn Scale.y(self, length: Int) -> Int {
  longest_y - (longest_y - shortest_y) * (@longest - length) / max(10, @longest - @shortest)
}

// The first days of up to eight months, evenly spaced in time, leaving out any that has no room.
fn Scale.months(self, from: time.Date) -> List<time.Date> {
  step = (@end().day - @start().day) / 240 + 1
  var months = List<time.Date>(), free_from = left
  for count in -1..10 {
    month = from.with_day(1).plus_months(count * step) else continue
    if month.day_number() < @start().day { continue }
    x = @x(month.day_number())
    if free_from <= x <= @end().x - label_width {
      months.push(month)
      free_from = x + label_width + 8
    }
  }

  months
}

fn day_of(turn: Turn) -> Int { turn.fitting.wedding.day_number() }

pub view HemChart(plan: GownPlan) {
  (some(first), some(last)) = (plan.turns.first(), plan.turns.last()) else return
  scale = Scale(plan, first, last)
  width = max(usual_width, scale.end().x - left) + 2 * left

  <figure>
    <div class="scroller">
      <svg
        viewBox="0 0 {width} 246"
        style.min-width="{width / 20}rem"
        role="img"
        aria-label="The hem at each wedding, as listed below"
      >
        <rect class="uncut" x={left} width={scale.x(day_of(first)) - left} height={longest_y}/>
        <text class="quiet" x={left + 4} y={longest_y + 18}>"{scale.longest} cm"</text>
        for i, turn in plan.turns key i {
          until = scale.marks[i + 2].day
          <Step
            scale={scale}
            turn={turn}
            number={i + 1}
            until={until}
            cleaning_days={min(plan.listing.sizing.cleaning_days, until - day_of(turn))}
          />
        }
        <line x1={left} x2={scale.end().x} y1={axis_y} y2={axis_y}/>
        for month in scale.months(first.fitting.wedding) key month {
          x = scale.x(month.day_number())
          <line x1={x} x2={x} y1={axis_y} y2={axis_y + 18}/>
          <text class="quiet month" x={x + 4} y={axis_y + 16}>
            "{locale.date(month, :short_month)} {month.year}"
          </text>
        }
      </svg>
    </div>
    <figcaption>
      "Each step is a cut. The darker band after each wedding is its cleaning time. Weddings that are close together are spread out."
    </figcaption>
  </figure>
}

// The cloth from one wedding until the next.
view Step(scale: Scale, turn: Turn, number: Int, until: Int, cleaning_days: Int) {
  (x, y) = (scale.x(day_of(turn)), scale.y(turn.fitting.hem))
  width = scale.x(until) - x

  <g class="step {turn.stage.name}">
    <rect class="cloth" x={x} width={width} height={y}/>
    <rect class="cleaning" x={x} width={scale.x(day_of(turn) + cleaning_days) - x} height={y}/>
    <line class="hem" x1={x} x2={x + width} y1={y} y2={y}/>
    <circle cx={x} cy={y} r="10"/>
    <text class="turn" x={x} y={y + 4}>"{number}"</text>
    <text x={x + beside_number} y={y + 18}>{first_name(turn)}</text>
    <text class="quiet" x={x + beside_number} y={y + 33}>{hem_label(turn)}</text>
    if changes_label(turn) is some(label) { <text x={x + beside_number} y={y - 8}>{label}</text> }
  </g>
}
