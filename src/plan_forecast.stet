// Whether an owner's hay will last the season, going by what they say they have and feed.
import time { Date, DayNumber }
import ../share/counts { Count, parts_per_bale }
import ./forecast { Outlook }
import ./records { Pickup, Plan, Rate }

pub data PlanForecast {
  at_home: Int,       // in whole bales, after today's pickups and before feeding
  ran_out_on: Date?,  // the first past day without a full day's hay
  rate: Rate,         // today's
  parts_left: Int,    // all the hay that's at home or uncollected
  outlook: Outlook,
  next_load_by: Date?,
}

// Gives none if the season has ended. `waiting` has the day and the bales that each waiting load
// was requested for. Both lists may be in any order.
pub fn project(
  plan: Plan,
  uncollected: Count,
  pickups: [Pickup],
  waiting: [Pickup],
  today: Date,
  ends_on: Date,
) -> PlanForecast? {
  if today > ends_on { return none }

  (first, last) = (today.day_number(), ends_on.day_number())
  (at_home, ran_out_on) = hay_at_home(plan, pickups, first)
  parts_left = at_home + uncollected * parts_per_bale
  PlanForecast {
    at_home: at_home / parts_per_bale,
    ran_out_on,
    rate: rate_on(plan, first),
    parts_left,
    outlook: outlook_for(plan, parts_left, first, last),
    next_load_by: first_unfed_day(plan, at_home, waiting, first, last),
  }
}

fn rate_on(plan: Plan, day: Int) -> Rate {
  begun = plan.changes.filter(change => change.day.day_number() <= day)
  begun.max_by(change => change.day.day_number())?.rate else plan.rate
}

// Gives the parts that are at home today, and the first earlier day without a full day's hay.
fn hay_at_home(plan: Plan, pickups: [Pickup], today: DayNumber) -> (Int, Date?) {
  var parts = plan.at_home * parts_per_bale, ran_out_on: Date? = none
  for day in plan.counted_on.day_number()..today {
    parts += parts_collected_on(pickups, day) - rate_on(plan, day).units
    if parts < 0 {
      parts = 0
      if ran_out_on is none { ran_out_on = Date.from_day_number(day) }
    }
  }

  (parts + parts_collected_on(pickups, today), ran_out_on)
}

fn parts_collected_on(pickups: [Pickup], day: DayNumber) -> Int {
  date = Date.from_day_number(day)
  parts_per_bale * pickups.sum(pickup => if pickup.day == date { pickup.bales } else { 0 })
}

fn outlook_for(plan: Plan, parts: Int, today: DayNumber, last: DayNumber) -> Outlook {
  var surplus = parts
  for day in today..=last { surplus -= rate_on(plan, day).units }

  match first_unfed_day(plan, parts, [], today, last) {
    none => :lasts(surplus / parts_per_bale)
    some(on) => :runs_out(on, (-surplus).ceil_div(parts_per_bale))
  }
}

// An overdue load is due by today, and so counts from then.
fn first_unfed_day(
  plan: Plan,
  parts: Int,
  waiting: [Pickup],
  today: DayNumber,
  last: DayNumber,
) -> Date? {
  var fed = 0
  for day in today..=last {
    fed += rate_on(plan, day).units
    if fed > parts + parts_due_by(waiting, day) { return Date.from_day_number(day) }
  }

  none
}

fn parts_due_by(waiting: [Pickup], day: DayNumber) -> Int {
  date = Date.from_day_number(day)
  parts_per_bale * waiting.sum(load => if load.day <= date { load.bales } else { 0 })
}
