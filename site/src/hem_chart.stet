// The bottom of a gown as time passes. Its cloth hangs from the top, and steps up at each cut.
//
// The listed sizes may have been edited since a wedding, so where they disagree, the weddings win.
import locale
import time
import ../../src/workroom { GownPlan, Turn }

// The edges of the plot, in the drawing's own units.
const left = 10
const right = 750
const shortest_y = 70
const longest_y = 180
const axis_y = 222

const label_width = 58

data Scale { first_day: Int, last_day: Int, shortest: Int, longest: Int }

fn Scale.new(plan: GownPlan, first: Turn, last: Turn) -> Scale {
  margin = max(3, (day_of(last) - day_of(first)) / 8)
  Scale {
    first_day: day_of(first) - margin,
    last_day: day_of(last) + plan.listing.sizing.cleaning_days + margin,
    shortest: last.fitting.hem,
    longest: max(plan.listing.sizing.length, first.fitting.hem),
  }
}

fn Scale.x(self, day: Int) -> Int {
  left + (right - left) * (day - @first_day) / (@last_day - @first_day)
}

// The scale spans at least 10 cm, so that a small cut looks small.
fn Scale.y(self, length: Int) -> Int {
  longest_y - (longest_y - shortest_y) * (@longest - length) / max(10, @longest - @shortest)
}

// The first days of up to eight months, evenly spaced.
fn Scale.months(self, from: time.Date) -> List<time.Date> {
  step = (@last_day - @first_day) / 240 + 1
  var months = List<time.Date>()
  for count in -1..10 {
    month = from.with_day(1).plus_months(count * step) else continue
    if @first_day <= month.day_number() and @x(month.day_number()) <= right - label_width {
      months.push(month)
    }
  }

  months
}

fn day_of(turn: Turn) -> Int { turn.fitting.wedding.day_number() }

pub view HemChart(plan: GownPlan) {
  (some(first), some(last)) = (plan.turns.first(), plan.turns.last()) else return
  scale = Scale(plan, first, last)

  <figure>
    <div class="scroller">
      <svg viewBox="0 0 760 246" role="img" aria-label="The hem at each wedding, as listed below">
        <rect class="uncut" x={left} width={scale.x(day_of(first)) - left} height={longest_y}/>
        <text class="quiet" x={left + 4} y={longest_y + 18}>"{scale.longest} cm"</text>
        for i, turn in plan.turns key i {
          until = if plan.turns.get(i + 1) is some(next) { day_of(next) } else { scale.last_day }
          <Step
            scale={scale}
            turn={turn}
            number={i + 1}
            until={until}
            cleaning_days={min(plan.listing.sizing.cleaning_days, until - day_of(turn))}
          />
        }
        <line x1={left} x2={right} y1={axis_y} y2={axis_y}/>
        for month in scale.months(first.fitting.wedding) key month {
          x = scale.x(month.day_number())
          <line x1={x} x2={x} y1={axis_y} y2={axis_y + 18}/>
          <text class="quiet month" x={x + 4} y={axis_y + 16}>
            "{locale.date(month, :short_month)} {month.year}"
          </text>
        }
      </svg>
    </div>
    <figcaption>
      "Each step is a cut. The darker band after each wedding is its cleaning time."
    </figcaption>
  </figure>
}

// The cloth from one wedding until the next. Where there's no room for a name, the number serves.
view Step(scale: Scale, turn: Turn, number: Int, until: Int, cleaning_days: Int) {
  (x, y) = (scale.x(day_of(turn)), scale.y(turn.fitting.hem))
  width = scale.x(until) - x

  <g class="step {turn.stage.name}">
    <rect class="cloth" x={x} width={width} height={y}/>
    <rect class="cleaning" x={x} width={scale.x(day_of(turn) + cleaning_days) - x} height={y}/>
    <line class="hem" x1={x} x2={x + width} y1={y} y2={y}/>
    <circle cx={x} cy={y} r="10"/>
    <text class="turn" x={x} y={y + 4}>"{number}"</text>
    if width >= label_width {
      <svg x={x + 12} y={y} width={width - 12} height="38">
        <text y="18">{turn.name.trim().cut(' ').0}</text>
        <text class="quiet" y="33">"{turn.fitting.hem} cm"</text>
      </svg>
      if turn.changes > 0 {
        <svg x={x + 12} y={y - 22} width={width - 12} height="20">
          <text y="14">{turn.changes.with_noun("change", "changes")}</text>
        </svg>
      }
    }
  </g>
}
