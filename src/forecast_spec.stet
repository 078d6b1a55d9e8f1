// What a right forecast by the loads is, from "Forecasts by the loads" and "Either forecast" in
// NOTES.md. The claims on `project` are in these terms. They use none of its helpers or constants,
// or one slip would change both.
part of forecast

spec fn days_from(since: Date, to: Date) -> Int { time.epoch_day(to) - time.epoch_day(since) }

spec fn total(pickups: [Pickup]) -> Int { pickups.sum(pickup => pickup.bales) }

// The server refuses a pickup on a day that hasn't come, or one that its reservation doesn't cover.
spec fn are_possible(pickups: [Pickup], reserved: Int, today: Date) -> Bool {
  total(pickups) <= reserved and every pickup in pickups { days_from(pickup.day, today) >= 0 }
}

// ## The pace

spec fn is_first_day(day: Date, pickups: [Pickup]) -> Bool {
  (any pickup in pickups { pickup.day == day })
    and every pickup in pickups { days_from(day, pickup.day) >= 0 }
}

spec fn is_in_latest_haul(pickup: Pickup, pickups: [Pickup]) -> Bool {
  every other in pickups { days_from(pickup.day, other.day) <= 2 }
}

spec fn starts_latest_haul(pickup: Pickup, pickups: [Pickup]) -> Bool {
  is_in_latest_haul(pickup, pickups) and every other in pickups {
    if is_in_latest_haul(other, pickups) { days_from(pickup.day, other.day) >= 0 }
  }
}

spec fn before_latest_haul(pickups: [Pickup]) -> Int {
  pickups.sum(pickup => if is_in_latest_haul(pickup, pickups) { 0 } else { pickup.bales })
}

// Nothing has been collected, or some of the latest haul came less than a week after the first
// load.
spec fn is_too_early(pickups: [Pickup]) -> Bool {
  pickups.is_empty() or any pickup in pickups {
    is_in_latest_haul(pickup, pickups)
      and every other in pickups { days_from(other.day, pickup.day) < 7 }
  }
}

spec fn is_pace_so_far(pace: Pace, pickups: [Pickup], since: Date, today: Date) -> Bool {
  any start in pickups {
    starts_latest_haul(start, pickups)
      and is_slower_of(
        pace,
        (before_latest_haul(pickups), days_from(since, start.day)),
        (total(pickups), days_from(since, today)),
      )
  }
}

// Each rate is a number of bales, and the days that they take.
spec fn is_slower_of(pace: Pace, one: (Int, Int), other: (Int, Int)) -> Bool {
  ((pace.bales, pace.days) == one or (pace.bales, pace.days) == other)
    and pace.bales * one.1 <= one.0 * pace.days
    and pace.bales * other.1 <= other.0 * pace.days
}

// ## The verdict

// Whether that many bales give a full day's hay on every day from the first load through
// `last_day`.
spec fn feeds_through(forecast: Forecast, bales: Int, last_day: Date) -> Bool {
  feeds_for(forecast.pace, bales, days_from(forecast.since, last_day) + 1)
}

spec fn feeds_for(pace: Pace, bales: Int, days: Int) -> Bool {
  pace.bales * days <= bales * pace.days
}

spec fn is_just_enough(forecast: Forecast, bales: Int, ends_on: Date) -> Bool {
  feeds_through(forecast, bales, ends_on) and not feeds_through(forecast, bales - 1, ends_on)
}

spec fn is_true_verdict(forecast: Forecast, reserved: Int, ends_on: Date) -> Bool {
  match forecast.outlook {
    :lasts(spare) => spare >= 0 and is_just_enough(forecast, reserved - spare, ends_on)
    :runs_out(on, short) => short > 0
      and is_just_enough(forecast, reserved + short, ends_on)
      and feeds_for(forecast.pace, reserved, days_from(forecast.since, on))
      and not feeds_through(forecast, reserved, on)
  }
}

// ## The earlier pace

spec fn is_true_warning(
  forecast: Forecast,
  pickups: [Pickup],
  reserved: Int,
  today: Date,
  ends_on: Date,
) -> Bool {
  any start in pickups {
    starts_latest_haul(start, pickups)
      and is_warning_for(
        forecast.at_earlier_pace,
        forecast.pace,
        (before_latest_haul(pickups), days_from(forecast.since, start.day)),
        reserved - total(pickups),
        days_from(today, ends_on) + 1,
      )
  }
}

// `earlier` is a number of bales and the days that they take, and `days` are still to come.
spec fn is_warning_for(
  given: Shortfall?,
  pace: Pace,
  earlier: (Int, Int),
  uncollected: Int,
  days: Int,
) -> Bool {
  has_slowed = pace.bales * earlier.1 < earlier.0 * pace.days
  match given {
    none => not has_slowed or earlier.0 * days <= uncollected * earlier.1
    some(warning) => has_slowed
      and (warning.pace.bales, warning.pace.days) == earlier
      and warning.short > 0
      and feeds_for(warning.pace, uncollected + warning.short, days)
      and not feeds_for(warning.pace, uncollected + warning.short - 1, days)
  }
}
