// What a right forecast by a plan is, from NOTES.md. The claims on `project` are in these terms. Of
// its helpers they only use `rate_on`, which has claims of its own. A day is its number, and hay is
// in 70ths of a bale, since a week has 7 days and a rate is in tenths.
part of plan_forecast

spec fn number(date: Date) -> Int { time.epoch_day(date) }

spec fn feed_on(plan: Plan, day: Int) -> Int { rate_on(plan, time.date_of_epoch_day(day)).units }

// ## Hay at home

spec fn collected_on(pickups: [Pickup], day: Int) -> Int {
  70 * pickups.sum(pickup => if number(pickup.day) == day { pickup.bales } else { 0 })
}

// This is before any pickup or feeding.
spec fn in_the_morning(plan: Plan, pickups: [Pickup], day: Int) -> Int {
  decreases day - number(plan.counted_on)

  if day <= number(plan.counted_on) { return 70 * plan.at_home }
  before = day - 1
  max(
    in_the_morning(plan, pickups, before) + collected_on(pickups, before) - feed_on(plan, before),
    0,
  )
}

spec fn before_feeding(plan: Plan, pickups: [Pickup], day: Int) -> Int {
  in_the_morning(plan, pickups, day) + collected_on(pickups, day)
}

spec fn was_fed(plan: Plan, pickups: [Pickup], day: Int) -> Bool {
  before_feeding(plan, pickups, day) >= feed_on(plan, day)
}

spec fn is_first_past_gap(found: Date?, plan: Plan, pickups: [Pickup], today: Int) -> Bool {
  counted = number(plan.counted_on)
  match found {
    none => every day in counted..today { was_fed(plan, pickups, day) }
    some(gap) => counted <= number(gap) < today
      and not was_fed(plan, pickups, number(gap))
      and every day in counted..number(gap) { was_fed(plan, pickups, day) }
  }
}

// ## From today on

spec fn feed_through(plan: Plan, today: Int, day: Int) -> Int {
  decreases day - today + 1

  if day < today { 0 } else { feed_through(plan, today, day - 1) + feed_on(plan, day) }
}

spec fn due_by(waiting: [WaitingLoad], day: Int) -> Int {
  70 * waiting.sum(load => if number(load.due_on) <= day { load.bales } else { 0 })
}

spec fn is_fed(plan: Plan, hay: Int, waiting: [WaitingLoad], today: Int, day: Int) -> Bool {
  feed_through(plan, today, day) <= hay + due_by(waiting, day)
}

spec fn is_first_gap(
  found: Date?,
  plan: Plan,
  hay: Int,
  waiting: [WaitingLoad],
  today: Int,
  last: Int,
) -> Bool {
  match found {
    none => every day in today..=last { is_fed(plan, hay, waiting, today, day) }
    some(gap) => today <= number(gap) <= last
      and not is_fed(plan, hay, waiting, today, number(gap))
      and every day in today..number(gap) { is_fed(plan, hay, waiting, today, day) }
  }
}

spec fn feeds_every_day(plan: Plan, hay: Int, today: Int, last: Int) -> Bool {
  every day in today..=last { feed_through(plan, today, day) <= hay }
}

spec fn is_just_enough(plan: Plan, hay: Int, today: Int, last: Int) -> Bool {
  feeds_every_day(plan, hay, today, last) and not feeds_every_day(plan, hay - 70, today, last)
}

spec fn is_true_verdict(outlook: Outlook, plan: Plan, hay: Int, today: Int, last: Int) -> Bool {
  match outlook {
    :lasts(spare) => spare >= 0 and is_just_enough(plan, hay - 70 * spare, today, last)
    :runs_out(on, short) => short > 0
      and is_just_enough(plan, hay + 70 * short, today, last)
      and is_first_gap(on, plan, hay, [], today, last)
  }
}
