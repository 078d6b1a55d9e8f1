// A reservation going down over the season. The steps are the loads that were collected, and the
// slope is the owner's pace. With a plan, it's all the hay that's left to feed from today.
import time { Date }
import ../../share/counts { parts_per_bale }
import ../../src/forecast { Forecast, Outlook }
import ../../src/loads { Ticket }
import ../../src/plan_forecast { PlanForecast }
import ../../src/records { Plan }
import ../../src/seasons { Overview }
import ../../src/statements { Statement }
import ./words

// Places are percentages of the plot, so that it can stretch to any width while its text doesn't.
data Scale { since: Date, ends_on: Date, top: Int }

// The start of a day. The plot ends when the season's last day does.
fn Scale.x(self, day: Date) -> F64 {
  percent(time.days_between(@since, day), time.days_between(@since, @ends_on) + 1)
}

fn Scale.y(self, bales: Int) -> F64 { percent(@top - bales, @top) }

fn Scale.y_of_parts(self, parts: Int) -> F64 {
  percent(@top * parts_per_bale - parts, @top * parts_per_bale)
}

fn percent(part: Int, whole: Int) -> F64 { (1000.0 * F64(part) / F64(whole)).round() / 10.0 }

// ## By the loads

pub view LoadsChart(forecast: Forecast, statement: Statement, season: Overview) {
  scale = Scale {
    since: forecast.since,
    ends_on: season.terms.ends_on,
    top: statement.holding.reserved,
  }

  <figure>
    <svg
      class="plot"
      role="img"
      aria-label="Bales left, from the first load to the end of the season"
    >
      <Axes scale={scale}/>
      <svg viewBox="0 0 100 100" preserveAspectRatio="none">
        <path class="in-barn" d={staircase(scale, statement.loads, season.today)}/>
      </svg>
      today = scale.x(season.today)
      <line class="today" x1="{today}%" x2="{today}%" y1="0" y2="100%"/>
      <text x="{today}%" y="-8" text-anchor="middle">"Today"</text>
      <PaceLine scale={scale} forecast={forecast}/>
    </svg>
    <figcaption>
      <span><span class="key-area"></span>"Still in the barn"</span>
      <span><span class="key-line"></span>"Left to feed, at this pace"</span>
    </figcaption>
  </figure>
}

// The outline of the bales that were still in the barn on each day until today.
fn staircase(scale: Scale, loads: [Ticket], today: Date) -> Text {
  var outline = "M0 100 V0", left = scale.top
  for load in loads.filter(it => it.status is :collected(_)).sorted_by(it => it.day) {
    left -= load.bales
    outline.add(" H{scale.x(load.day)} V{scale.y(left)}")
  }

  "{outline} H{scale.x(today)} V100 Z"
}

view PaceLine(scale: Scale, forecast: Forecast) {
  (x, y) = match forecast.outlook {
    :lasts(spare) => (100.0, scale.y(spare))
    :runs_out(on, _) => (scale.x(on), 100.0)
  }

  <Outcome outlook={forecast.outlook} x={x} y={y}>
    <line class="pace" x1="0" y1="0" x2="{x}%" y2="{y}%"/>
  </Outcome>
}

// ## By a plan

pub view PlanChart(forecast: PlanForecast, plan: Plan, season: Overview) {
  // The axis has three different numbers, even if there's no hay.
  top = max(forecast.parts_left.ceil_div(parts_per_bale), 2)
  scale = Scale { since: season.today, ends_on: season.terms.ends_on, top }
  corners = corners_of(scale, forecast, plan)
  (x, y) = corners.last() else never

  <figure>
    <svg
      class="plot"
      role="img"
      aria-label="Bales left to feed, from today to the end of the season"
    >
      <Axes scale={scale}/>
      <text x="0" y="-8">"Today"</text>
      <Outcome outlook={forecast.outlook} x={x} y={y}>
        <svg class="stretched" viewBox="0 0 100 100" preserveAspectRatio="none">
          <polyline class="pace" points={corners.map(it => "{it.0},{it.1}").join(" ")}/>
        </svg>
      </Outcome>
    </svg>
    <figcaption>
      <span><span class="key-line"></span>"Left to feed by the plan, at home and in the barn"</span>
    </figcaption>
  </figure>
}

// The line starts today, bends at each change, and ends with the season or the hay.
fn corners_of(scale: Scale, forecast: PlanForecast, plan: Plan) -> List<(F64, F64)> {
  last_day = if forecast.outlook is :runs_out(on, _) { on } else { scale.ends_on }
  var since = scale.since, parts = forecast.parts_left, rate = forecast.rate
  var corners: List<(F64, F64)> = [(0.0, scale.y_of_parts(parts))]
  for change in plan.changes
      .filter(it => scale.since < it.day <= last_day)
      .sorted_by(it => it.day) {
    parts -= rate.units * time.days_between(since, change.day)
    (since, rate) = (change.day, change.rate)
    corners.push((scale.x(since), scale.y_of_parts(parts)))
  }

  corners.push(match forecast.outlook {
    :lasts(_) =>
      (100.0, scale.y_of_parts(parts - rate.units * (time.days_between(since, last_day) + 1)))
    :runs_out(on, _) => (scale.x(on), 100.0)
  })

  corners
}

// ## What both charts draw

// Puts a dot where the line in `children` ends, and shades any days after it that have no hay.
view Outcome(outlook: Outlook, x: F64, y: F64, children: view()) {
  is_short = outlook is :runs_out(_, _)

  if is_short {
    <rect class="gap" x="{x}%" width="{100.0 - x}%" height="100%"/>
  }
  children()
  <circle class="outcome" class.short={is_short} cx="{x}%" cy="{y}%" r="6"/>
}

view Axes(scale: Scale) {
  for i, bales in [0, scale.top / 2, scale.top] key i {
    y = scale.y(bales)
    <line class="rule" x1="0" x2="100%" y1="{y}%" y2="{y}%"/>
    <text x="-8" y="{y}%" dy="4" text-anchor="end">{bales.with_commas()}</text>
  }
  <text x="0" y="100%" dy="22">{words.day(scale.since)}</text>
  <MonthLabels scale={scale}/>
  <text x="100%" y="100%" dy="22" text-anchor="end">{words.day(scale.ends_on)}</text>
}

// ## Which months fit on the axis

// A season that has more months than this labels only every second or third.
const max_labels = 7

// The narrower the chart, the further a month's date has to be from each end's, as a percentage of
// the plot. Only a style sheet knows the width, so the last two work by giving a date a class.
const clearance_when_wide = 12.0    // Any closer, and it isn't drawn at all.
const clearance_when_narrow = 18.0  // forecast_chart.css hides .near-end in a narrow chart.
const clearance_on_a_phone = 25.0   // Stet's look hides .wide-only on a phone.

view MonthLabels(scale: Scale) {
  for i, first in labeled_months(scale) key i {
    clearance = scale.to_nearest_end(first)
    <text
      class.wide-only={clearance < clearance_on_a_phone}
      class.near-end={clearance < clearance_when_narrow}
      x="{scale.x(first)}%"
      y="100%"
      dy="22"
      text-anchor="middle"
    >
      {words.day(first)}
    </text>
  }
}

// The first days of the months that fit between the two ends' dates on a wide chart.
fn labeled_months(scale: Scale) -> List<Date> {
  months = scale.since.year_month().through(scale.ends_on.year_month())
  step = months.size.ceil_div(max_labels)
  firsts = months.map(month => month.first_day())
  firsts.filter(first => {
    Int(first.month) % step == 0 and scale.to_nearest_end(first) > clearance_when_wide
  })
}

// This is negative for a day that's before the plot.
fn Scale.to_nearest_end(self, day: Date) -> F64 { min(@x(day), 100.0 - @x(day)) }
