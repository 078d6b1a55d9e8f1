// Whether an owner's hay will last the season, going by what they say they have and feed.
part plan_forecast_spec

import time { Date, DayNumber }
import ../share/counts { Count, parts_per_bale }
import ./forecast { Outlook }
import ./records { Pickup, Plan, Rate, WaitingLoad }

pub data PlanForecast {
  at_home: Int,       // in whole bales, after today's pickups and before feeding
  ran_out_on: Date?,  // the first past day without a full day's hay
  rate: Rate,         // today's
  parts_left: Int,    // all the hay that's at home or uncollected
  outlook: Outlook,
  next_load_by: Date?,
  may_count_twice: Bool,  // A waiting load was due before the count, and so may be in it too.
}

// Gives none if the season has ended. Both lists may be in any order.
pub fn project(
  plan: Plan,
  uncollected: Count,
  pickups: [Pickup],
  waiting: [WaitingLoad],
  today: Date,
  ends_on: Date,
) -> PlanForecast? {
  spec start = number(today)
  spec end = number(ends_on)
  spec home = before_feeding(plan, pickups, start)
  claim (result is none) == (start > end)
  claim if result is some(it) { 70 * it.at_home <= home < 70 * (it.at_home + 1) }
  claim if result is some(it) { it.rate == rate_on(plan, today) }
  claim if result is some(it) { it.parts_left == home + 70 * uncollected }
  claim if result is some(it) { is_first_past_gap(it.ran_out_on, plan, pickups, start) }
  claim if result is some(it) {
    is_first_gap(it.next_load_by, plan, home, waiting, start, end)
  }

  claim if result is some(it) {
    it.may_count_twice == any load in waiting { number(load.due_on) < number(plan.counted_on) }
  }

  // Releasing the spare bales leaves no day unfed, and reserving the shortfall is just enough.
  claim if result is some(it) {
    is_true_verdict(it.outlook, plan, home + 70 * uncollected, start, end)
  }

  // Nobody is shown a debt of hay, or told that a load can wait until after they've run out of what
  // they've reserved.
  claim if result is some(it) { it.at_home >= 0 }
  claim if result is some(it)
      and it.outlook is :runs_out(on, _)
      and waiting.sum(load => load.bales) <= uncollected {
    it.next_load_by is some(day) and number(day) <= number(on)
  }

  if today > ends_on { return none }

  (first, last) = (today.day_number(), ends_on.day_number())
  (at_home, ran_out_on) = hay_at_home(plan, pickups, first)
  parts_left = at_home + uncollected * parts_per_bale
  PlanForecast {
    at_home: at_home / parts_per_bale,
    ran_out_on,
    rate: rate_on(plan, today),
    parts_left,
    outlook: outlook_for(plan, parts_left, first, last),
    next_load_by: first_unfed_day(plan, at_home, waiting, first, last),
    may_count_twice: waiting.any(load => load.due_on < plan.counted_on),
  }
}

fn rate_on(plan: Plan, date: Date) -> Rate {
  // It's that of the latest change that has begun, or the plan's own if none has.
  spec has_none_begun = every change in plan.changes { change.day > date }
  claim if has_none_begun { result == plan.rate }
  claim has_none_begun or any latest in plan.changes {
    result == latest.rate
      and latest.day <= date
      and every other in plan.changes { other.day <= latest.day or other.day > date }
  }

  plan.changes.filter(change => change.day <= date).max_by(change => change.day)?.rate
    else plan.rate
}

fn parts_fed_on(plan: Plan, day: DayNumber) -> Int {
  claim result == feed_on(plan, day)

  rate_on(plan, Date.from_day_number(day)).units
}

// Gives the parts that are at home today, and the first earlier day without a full day's hay.
fn hay_at_home(plan: Plan, pickups: [Pickup], today: DayNumber) -> (Int, Date?) {
  claim result.0 == before_feeding(plan, pickups, today) and result.0 >= 0
  claim is_first_past_gap(result.1, plan, pickups, today)

  var parts = plan.at_home * parts_per_bale, ran_out_on: Date? = none
  for day in plan.counted_on.day_number()..today {
    // Each variable holds the answer for the days before this one.
    invariant parts == in_the_morning(plan, pickups, day) and parts >= 0
    invariant is_first_past_gap(ran_out_on, plan, pickups, day)

    parts += parts_collected_on(pickups, day) - parts_fed_on(plan, day)
    if parts < 0 {
      parts = 0
      if ran_out_on is none { ran_out_on = Date.from_day_number(day) }
    }
  }

  (parts + parts_collected_on(pickups, today), ran_out_on)
}

fn parts_collected_on(pickups: [Pickup], day: DayNumber) -> Int {
  claim result == collected_on(pickups, day) and result >= 0

  date = Date.from_day_number(day)
  parts_per_bale * pickups.sum(pickup => if pickup.day == date { pickup.bales } else { 0 })
}

fn outlook_for(plan: Plan, parts: Int, today: DayNumber, last: DayNumber) -> Outlook {
  proved require today <= last
  claim is_true_verdict(result, plan, parts, today, last)

  var surplus = parts
  for day in today..last + 1 {
    invariant surplus == parts - feed_through(plan, today, day - 1)

    surplus -= parts_fed_on(plan, day)
  }

  match first_unfed_day(plan, parts, [], today, last) {
    none => :lasts(surplus / parts_per_bale)
    some(on) => :runs_out(on, (-surplus).ceil_div(parts_per_bale))
  }
}

// An overdue load is due by today, and so counts from then.
fn first_unfed_day(
  plan: Plan,
  parts: Int,
  waiting: [WaitingLoad],
  today: DayNumber,
  last: DayNumber,
) -> Date? {
  claim is_first_gap(result, plan, parts, waiting, today, last)

  var fed = 0
  for day in today..last + 1 {
    invariant fed == feed_through(plan, today, day - 1)
    invariant every earlier in today..day { is_fed(plan, parts, waiting, today, earlier) }

    fed += parts_fed_on(plan, day)
    if fed > parts + parts_due_by(waiting, day) { return Date.from_day_number(day) }
  }

  none
}

fn parts_due_by(waiting: [WaitingLoad], day: DayNumber) -> Int {
  claim result == due_by(waiting, day)

  date = Date.from_day_number(day)
  parts_per_bale * waiting.sum(load => if load.due_on <= date { load.bales } else { 0 })
}
