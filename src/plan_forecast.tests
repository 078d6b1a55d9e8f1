import ./plans { plan_of }
import ./records { RateChange }
import ./seasons { day }

fn loads_of(loads: [(Str, Int)]) -> List<Pickup> {
  loads.map(((date, bales)) => Pickup { day: day("2027-{date}"), bales })
}

// Today is March 1, and there are 61 days from it through April 30.
fn by(
  plan: Plan,
  uncollected: Count,
  pickups: [(Str, Int)] = [],
  waiting: [(Str, Int)] = [],
  ends_on: Str = "04-30",
) -> PlanForecast {
  (today, last) = (day("2027-03-01"), day("2027-{ends_on}"))
  project(plan, uncollected, loads_of(pickups), loads_of(waiting), today, last)
    else panic("there should be a forecast")
}

test "a change counts from its day, in any order, and only up to the season's end" {
  plan = plan_of("03-01", 10, 7, [("04-16", 3.5), ("05-11", 700), ("03-15", 17.5)])
  expect by(plan, 100).outlook == Outlook.lasts(8)
  expect by(plan, 100, ends_on: "03-31").outlook == Outlook.lasts(53)
  expect by(plan, 100, ends_on: "05-10").outlook == Outlook.lasts(3)
  expect by(plan, 100, ends_on: "05-11").outlook == Outlook.runs_out(day("2027-05-11"), 97)
}

test "pickups count from the count's day through today, and earlier ones add nothing" {
  pickups: [(Str, Int)] = [("03-01", 4), ("02-21", 100), ("02-22", 15)]
  expect by(plan_of("02-22", 18, 10.5), 0, pickups).at_home == 26
  expect by(plan_of("03-01", 18, 10.5), 0, pickups).at_home == 22
}

test "a past day without a full day's hay leaves zero, and today isn't such a day" {
  // Half a bale is left on February 23, and it isn't carried to the pickup on the 28th.
  forecast = by(plan_of("02-22", 2, 10.5), 0, [("02-28", 3)])
  expect forecast.ran_out_on == day("2027-02-23") and forecast.parts_left == 105
  expect by(plan_of("02-22", 7, 7), 0).ran_out_on is none
}

test "fractions are kept until the answer" {
  // Seventy days at a tenth of a bale a week take exactly one.
  expect by(plan_of("03-01", 1, 0.1), 0, ends_on: "05-09").outlook == Outlook.lasts(0)
  expect by(plan_of("03-01", 1, 0.1), 0, ends_on: "05-10").outlook
    == Outlook.runs_out(day("2027-05-10"), 1)
}

test "a horse that's fed nothing needs nothing" {
  forecast = by(plan_of("01-01", 0, 0), 0)
  expect forecast.outlook == Outlook.lasts(0)
  expect forecast.ran_out_on is none and forecast.next_load_by is none
}

test "a load that waits until after the season is reserved hay, but feeds no day" {
  forecast = by(plan_of("03-01", 0, 7), 61, waiting: [("05-01", 61)])
  expect forecast.outlook == Outlook.lasts(0) and forecast.next_load_by == day("2027-03-01")
}

test "there's a forecast on the season's last day, and none after it" {
  plan = plan_of("03-01", 0, 7)
  expect by(plan, 1, ends_on: "03-01").outlook == Outlook.lasts(0)
  expect project(plan, 1, [], [], day("2027-03-02"), day("2027-03-01")) is none
}

test "the largest plan can be forecast at the calendar's end" {
  (first, last) = (day("9997-12-31"), day("9999-12-31"))
  plan = Plan { counted_on: first, at_home: 1_000_000, rate: 999.9, changes: [] }
  pickups = [Pickup { day: first, bales: 1_000_000 }]
  expect project(plan, 0, pickups, [], last, last)?.outlook == Outlook.lasts(1_895_581)
}

// ## A plain model
// It keeps a loft, and feeds from it a day at a time. It takes nothing from `project` or its
// helpers, so that it can disagree with them.

type Offset = Int where 0 <= it <= 40
type Truckload = Int where 1 <= it <= 30
type Tenths = Int where 0 <= it <= 250
data Trip { days: Offset, bales: Truckload }
data Diet { days: Offset, tenths: Tenths }

// A bale is 700 flakes, so that a day's feed is a whole number of them.
data Loft { flakes: Int, first_hungry: Date? = none }

fn Loft.feed(edit self, plan: Plan, date: Date) {
  var rate = plan.rate
  for earlier in plan.counted_on.through(date) {
    if plan.changes.first_where(it => it.day == earlier) is some(change) { rate = change.rate }
  }

  wanted = rate.units * 700 / 10 / 7
  if @flakes < wanted and @first_hungry is none { @first_hungry = date }
  @flakes = max(@flakes - wanted, 0)
}

fn Loft.stock(edit self, loads: [Pickup], date: Date) {
  for load in loads {
    if load.day == date { @flakes += 700 * load.bales }
  }
}

fn first_hungry_day(plan: Plan, flakes: Int, loads: [Pickup], days: [Date]) -> Date? {
  var loft = Loft { flakes }
  for date in days {
    loft.stock(loads, date)
    loft.feed(plan, date)
  }

  loft.first_hungry
}

fn from_today(days: Int) -> Date { day("2027-03-01").plus_days(days) else never }

test "a plan's forecast agrees with feeding day by day, and following it leaves just enough" (
  count: Trip,
  tenths: Tenths,
  diets: List<Diet>,
  collected: List<Trip>,
  requested: List<Trip>,
  unrequested: u8,
  days_left: Offset,
) {
  var plan = Plan {
    counted_on: from_today(-count.days),
    at_home: count.bales - 1,
    rate: Rate.units(tenths),
    changes: [],
  }

  for i, diet in diets {
    date = from_today(2 * diet.days + 1 - count.days - i % 2 * diet.days)
    if plan.changes.size < 12 and plan.changes.all(it => it.day != date) {
      plan.changes.push(RateChange { id: u32(i), day: date, rate: Rate.units(diet.tenths) })
    }
  }

  (today, days) = (from_today(0), from_today(0).through(from_today(days_left)))
  pickups = collected.map(it => Pickup { day: from_today(-it.days), bales: it.bales })
  waiting = requested.map(it => Pickup { day: from_today(it.days - 5), bales: it.bales })
  uncollected = requested.sum(it => it.bales) + Int(unrequested)
  forecast = project(plan, uncollected, pickups, waiting, today, from_today(days_left))
    else panic("there should be a forecast")

  var home = Loft { flakes: 700 * plan.at_home }
  for date in plan.counted_on.through(today) {
    home.stock(pickups, date)
    if date < today { home.feed(plan, date) }
  }

  expect (forecast.at_home, forecast.ran_out_on) == (home.flakes / 700, home.first_hungry)
  arriving = waiting.map(load => Pickup { ..load, day: max(load.day, today) })
  expect forecast.next_load_by == first_hungry_day(plan, home.flakes, arriving, days)

  all_hay = home.flakes + 700 * uncollected
  hungry_day = first_hungry_day(plan, all_hay, [], days)
  advised = match forecast.outlook {
    :lasts(spare) => {
      expect hungry_day is none
      all_hay - 700 * spare
    }
    :runs_out(date, short) => {
      expect hungry_day == date
      all_hay + 700 * short
    }
  }

  expect forecast.parts_left * 10 == all_hay
  expect advised >= 0 and first_hungry_day(plan, advised, [], days) is none
  expect first_hungry_day(plan, advised - 700, [], days) is not none
}
