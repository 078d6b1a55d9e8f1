// How the screens word their counts and dates.
import locale
import time { Date }
import ../../src/forecast { Pace }
import ../../src/seasons { Overview }

pub fn bales(count: Int) -> Text { count.with_noun("bale", "bales") }

pub fn signed(change: Int) -> Text {
  if change == 0 { return "0" }
  if change < 0 { "−{change.abs().with_commas()}" } else { "+{change.with_commas()}" }
}

pub fn day(date: Date) -> Text { locale.date(date, :month_and_day) }

pub fn season_end(season: Overview) -> Text {
  last_day = locale.date(season.terms.ends_on)
  days = time.days_between(season.today, season.terms.ends_on)
  if days < 0 { return "The season ended on {last_day}." }
  if days == 0 { return "The season ends today." }
  "The season ends on {last_day}, in {days.with_noun("day", "days")}."
}

pub fn free(season: Overview) -> Text {
  if season.free == 0 {
    "The barn has no bales free."
  } else {
    "The barn has {bales(season.free)} free."
  }
}

pub fn per_week(rate: Pace) -> F64 { 7.0 * F64(rate.bales) / F64(rate.days) }

pub fn pace(rate: Pace) -> Text { weekly(per_week(rate)) }

pub fn weekly(rate: F64) -> Text {
  count = locale.number(rate, max_decimals: 1)
  if count == "1" { "1 bale a week" } else { "{count} bales a week" }
}
