// A reservation going down over the season. The steps are the loads that were collected, and the
// slope is the owner's pace.
import locale
import time { Date }
import ../../src/forecast { Forecast }
import ../../src/loads { Ticket }
import ../../src/reservations { Statement }
import ../../src/seasons { Overview }
import ./words

// Places are percentages of the plot, so that it can stretch to any width while its text doesn't.
data Scale { since: Date, ends_on: Date, reserved: Int }

// The start of a day. The plot ends when the season's last day does.
fn Scale.x(self, day: Date) -> F64 {
  percent(time.days_between(@since, day), time.days_between(@since, @ends_on) + 1)
}

fn Scale.y(self, bales: Int) -> F64 { percent(@reserved - bales, @reserved) }

fn percent(part: Int, whole: Int) -> F64 { (1000.0 * F64(part) / F64(whole)).round() / 10.0 }

pub view ForecastChart(forecast: Forecast, statement: Statement, season: Overview) {
  scale = Scale {
    since: forecast.since,
    ends_on: season.terms.ends_on,
    reserved: statement.holding.reserved,
  }

  <figure>
    <svg
      class="plot"
      role="img"
      aria-label="Bales left, from the first load to the end of the season"
    >
      <Axes scale={scale}/>
      <svg viewBox="0 0 100 100" preserveAspectRatio="none">
        <path class="in-barn" d={staircase(scale, statement.loads, season.today)}/>
      </svg>
      today = scale.x(season.today)
      <line class="today" x1="{today}%" x2="{today}%" y1="0" y2="100%"/>
      <text x="{today}%" y="-8" text-anchor="middle">"Today"</text>
      <PaceLine scale={scale} forecast={forecast}/>
    </svg>
    <figcaption>
      <span><span class="key-area"></span>"Still in the barn"</span>
      <span><span class="key-line"></span>"Left to feed, at this pace"</span>
    </figcaption>
  </figure>
}

// The outline of the bales that were still in the barn on each day until today.
fn staircase(scale: Scale, loads: [Ticket], today: Date) -> Text {
  var outline = "M0 100 V0", left = scale.reserved
  for load in loads.filter(it => it.status is :collected(_)).sorted_by(it => it.day) {
    left -= load.bales
    outline.add(" H{scale.x(load.day)} V{scale.y(left)}")
  }

  "{outline} H{scale.x(today)} V100 Z"
}

view PaceLine(scale: Scale, forecast: Forecast) {
  (x, y) = match forecast.outlook {
    :lasts(spare) => (100.0, scale.y(spare))
    :runs_out(on, _) => (scale.x(on), 100.0)
  }

  is_short = forecast.outlook is :runs_out(_, _)

  if is_short {
    <rect class="gap" x="{x}%" width="{100.0 - x}%" height="100%"/>
  }
  <line class="pace" x1="0" y1="0" x2="{x}%" y2="{y}%"/>
  <circle class="outcome" class.short={is_short} cx="{x}%" cy="{y}%" r="6"/>
}

view Axes(scale: Scale) {
  for i, bales in [0, scale.reserved / 2, scale.reserved] key i {
    y = scale.y(bales)
    <line class="rule" x1="0" x2="100%" y1="{y}%" y2="{y}%"/>
    <text x="-8" y="{y}%" dy="4" text-anchor="end">{bales.with_commas()}</text>
  }
  <text x="0" y="100%" dy="22">{words.day(scale.since)}</text>
  for i, first in labeled_months(scale) key i {
    x = scale.x(first)
    <text class.wide-only={x < 22.0 or x > 78.0} x="{x}%" y="100%" dy="22" text-anchor="middle">
      {locale.date(first, :short_month)}
    </text>
  }
  <text x="100%" y="100%" dy="22" text-anchor="end">{words.day(scale.ends_on)}</text>
}

// The first days of the months whose names fit between the two dates on a wide screen.
fn labeled_months(scale: Scale) -> List<Date> {
  months = scale.since.year_month().through(scale.ends_on.year_month())
  step = months.size.ceil_div(7)
  firsts = months.map(month => month.first_day())
  firsts.filter(first => Int(first.month) % step == 0 and 12.0 < scale.x(first) < 88.0)
}
