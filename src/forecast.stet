// The forecast by the loads: whether a reservation will last the season, at its owner's pace.
//
// The farm only sees hay leave the barn, and not how fast it's fed. But people come back when they
// run low, so what they had collected before their latest haul is about what they had fed by then.
part forecast_spec

import time { Date }
import ../share/counts { Bales, Count, Difference, max_bales }
import ./records { Pickup }

// No two dates are further apart than this.
pub type Days = Int where 1 <= it <= 4_000_000

// This stays a fraction, so that nothing is rounded before the answer is.
pub data Pace { bales: Bales, days: Days }

// `on` is the first day for which there isn't a full day's hay.
pub type Outlook = lasts(spare: Int) | runs_out(on: Date, short: Int)

// The rest of the season at `pace` takes `short` more bales than are left to collect.
pub data Shortfall { pace: Pace, short: Int }

// `since` is the day of the first load. `at_earlier_pace` is for an owner whose pace has slowed
// while they stayed away, since the loads can't tell whether they fed less or bought elsewhere.
pub data Forecast { since: Date, pace: Pace, outlook: Outlook, at_earlier_pace: Shortfall? }

// Gives none if it's too early to tell, or if the season has ended. The pickups may be in any
// order.
pub fn project(reserved: Count, pickups: [Pickup], today: Date, ends_on: Date) -> Forecast? {
  claim never panics except [prelude.Slice.sum]  // Only trillions of loads could overflow that.

  // There's a forecast just when the season is still on, and it isn't too early to tell.
  claim if today > ends_on or is_too_early(pickups) { result is none }
  claim if today <= ends_on
      and not is_too_early(pickups)
      and are_possible(pickups, reserved, today) {
    result is not none
  }

  claim if result is some(forecast) { is_first_day(forecast.since, pickups) }
  claim if result is some(forecast) {
    is_pace_so_far(forecast.pace, pickups, forecast.since, today)
  }

  claim if result is some(forecast) { is_true_verdict(forecast, reserved, ends_on) }

  // A slowed pace never hides what the earlier one would need.
  claim if result is some(forecast) { is_true_warning(forecast, pickups, reserved, today, ends_on) }

  // Nobody is told that they ran out in the past, or to buy hay for after the season.
  claim if result?.outlook is some(:runs_out(on, _)) and are_possible(pickups, reserved, today) {
    today <= on <= ends_on
  }

  if today > ends_on { return none }

  since = try pickups.map(pickup => pickup.day).min()
  collected = try Bales.of(pickups.sum(pickup => pickup.bales))
  days_so_far = try Days.of(time.days_between(since, today))
  earlier = try pace_between_hauls(pickups, since)
  pace = limited_to(earlier, collected, days_so_far)
  days_left = time.days_between(today, ends_on) + 1
  at_earlier_pace = shortfall(earlier, pace, reserved - collected, days_left)

  needed = bales_needed(pace, time.days_between(since, ends_on) + 1)
  if needed <= reserved {
    return Forecast { since, pace, outlook: :lasts(reserved - needed), at_earlier_pace }
  }

  proof needed_bales_last(pace, days_from(since, ends_on) + 1, reserved)
  prove 0 <= days_covered(pace, reserved) <= days_from(since, ends_on)
  prove if collected <= reserved { days_covered(pace, reserved) >= days_so_far }
  on = day_within(since, days_covered(pace, reserved), ends_on)
  Forecast { since, pace, outlook: :runs_out(on, needed - reserved), at_earlier_pace }
}

fn day_within(since: Date, days: Int, ends_on: Date) -> Date {
  proved require 0 <= days <= days_from(since, ends_on)
  claim never panics
  claim days_from(since, result) == days

  since.plus_days(days) else panic("it runs out within the season")
}

// A big order may take a long weekend to move, and its loads count as one haul.
const haul_days = 3

// Over less than this, one early load would throw the pace far off.
const min_days = 7

fn pace_between_hauls(pickups: [Pickup], since: Date) -> Pace? {
  proved require is_first_day(since, pickups) and total(pickups) <= max_bales
  claim never panics except [prelude.Slice.sum]
  claim (result is none) == is_too_early(pickups)
  claim if result is some(pace) { pace.bales == before_latest_haul(pickups) }
  claim if result is some(pace) {
    any start in pickups {
      starts_latest_haul(start, pickups) and pace.days == days_from(since, start.day)
    }
  }

  days = pickups.map(pickup => pickup.day)
  latest = try days.max()
  haul_start = try days.filter(day => time.days_between(day, latest) < haul_days).min()

  // Going by the day on which the haul starts picks out the same loads as the spec does.
  prove every pickup in pickups {
    is_in_latest_haul(pickup, pickups) != (pickup.day < haul_start)
  }

  prove any start in pickups {
    start.day == haul_start and starts_latest_haul(start, pickups)
  }

  elapsed = time.days_between(since, haul_start)
  if elapsed < min_days { return none }

  fed = pickups.filter(pickup => pickup.day < haul_start).sum(pickup => pickup.bales)
  prove fed == before_latest_haul(pickups)
  prove 1 <= fed <= total(pickups)
  proof time.epoch_day_round_trip(since)
  proof time.epoch_day_round_trip(haul_start)
  Pace { bales: fed, days: elapsed }
}

// Nobody has fed more than they've collected, so the pace of someone who stays away slows down.
fn limited_to(pace: Pace, collected: Bales, days: Days) -> Pace {
  claim is_slower_of(result, (pace.bales, pace.days), (collected, days))

  if pace.bales * days > collected * pace.days { Pace { bales: collected, days } } else { pace }
}

fn shortfall(earlier: Pace, pace: Pace, uncollected: Difference, days_left: Days) -> Shortfall? {
  claim never panics
  claim is_warning_for(result, pace, (earlier.bales, earlier.days), uncollected, days_left)

  has_slowed = pace.bales * earlier.days < earlier.bales * pace.days
  short = bales_needed(earlier, days_left) - uncollected
  if has_slowed and short > 0 { Shortfall { pace: earlier, short } } else { none }
}

fn bales_needed(pace: Pace, days: Days) -> Int {
  // That many are enough, and one fewer isn't.
  claim (result - 1) * pace.days < pace.bales * days <= result * pace.days

  (pace.bales * days).ceil_div(pace.days)
}

fn days_covered(pace: Pace, bales: Count) -> Int {
  // There's hay for that many days, and not for one more.
  claim result * pace.bales <= bales * pace.days < (result + 1) * pace.bales

  bales * pace.days / pace.bales
}

// An owner who releases their spare bales, or reserves what they're short, is left with what's
// needed. That much lasts to the end, and any less doesn't.
pub proof fn needed_bales_last(pace: Pace, days: Days, reserved: Count) {
  claim (reserved >= bales_needed(pace, days)) == (days_covered(pace, reserved) >= days)
}
