import ./seasons { day }

// Each season here ends on March 31, 2027.
fn on(today: Str, reserved: Count, loads: [(Str, Int)]) -> Forecast? {
  pickups = loads.map(((date, bales)) => Pickup { day: day("2027-{date}"), bales })
  project(reserved, pickups, day("2027-{today}"), day("2027-03-31"))
}

// That's two bales a day, and there are 90 days from January 1 through March 31.
const steady: [(Str, Int)] = [("01-01", 20), ("01-11", 20), ("01-21", 30)]

test "a reservation lasts with some to spare, lasts exactly, or runs out" {
  expect on("01-25", 200, steady)?.pace == Pace { bales: 40, days: 20 }
  expect on("01-25", 200, steady)?.outlook == Outlook.lasts(20)
  expect on("01-25", 180, steady)?.outlook == Outlook.lasts(0)
  expect on("01-25", 179, steady)?.outlook == Outlook.runs_out(day("2027-03-31"), 1)
  expect on("01-25", 100, steady)?.outlook == Outlook.runs_out(day("2027-02-20"), 80)
}

test "part of a bale isn't offered as spare" {
  // At 10 bales a week, 90 days take 128.6.
  expect on("01-08", 130, [("01-01", 10), ("01-08", 10)])?.outlook == Outlook.lasts(1)
}

test "there's no forecast until a haul comes a week after the first load" {
  expect on("02-01", 100, []) is none
  expect on("02-01", 100, [("01-01", 20)]) is none
  expect on("02-01", 100, [("01-01", 20), (each("01-01", "01-02", "01-07"), 20)]) is none
}

test "there's a forecast on the season's last day, and none after it" {
  expect on("03-31", 200, steady) is not none and on("04-01", 200, steady) is none
}

test "a long weekend's loads are one haul" {
  expect on("01-31", 200, [("01-01", 40), ("01-29", 20), ("01-31", 20)])?.pace
    == Pace { bales: 40, days: 28 }
  expect on("02-01", 200, [("01-01", 40), ("01-29", 20), ("02-01", 20)])?.pace
    == Pace { bales: 60, days: 31 }
}

test "the pace slows once the last haul should have been eaten" {
  expect on("02-05", 200, steady)?.pace == Pace { bales: 40, days: 20 }
  expect on("02-06", 200, steady)?.pace == Pace { bales: 70, days: 36 }
}

type Offset = Int where 0 <= it <= 120
type Truckload = Int where 1 <= it <= 60
data Visit { days_ago: Offset, bales: Truckload }

// Feeds a day at a time, and gives the first day without enough. It counts in parts of a bale.
fn first_hungry_day(forecast: Forecast, reserved: Int, ends_on: Date) -> Date? {
  var left = reserved * forecast.pace.days
  for date in forecast.since.through(ends_on) {
    left -= forecast.pace.bales
    if left < 0 { return date }
  }

  none
}

test "a forecast agrees with feeding day by day, and following it leaves just enough" (
  visits: List<Visit>,
  uncollected: u8,
  days_left: Offset,
) {
  today = day("2027-03-01")
  ends_on = today.plus_days(days_left) else never
  pickups =
    visits.map(it => Pickup { day: today.plus_days(-it.days_ago) else never, bales: it.bales })
  reserved = visits.sum(it => it.bales) + Int(uncollected)
  forecast = project(reserved, pickups, today, ends_on) else return
  expect project(reserved, pickups.reversed(), today, ends_on) == forecast

  hungry_day = first_hungry_day(forecast, reserved, ends_on)
  advised = match forecast.outlook {
    :lasts(spare) => {
      expect hungry_day is none
      reserved - spare
    }
    :runs_out(date, short) => {
      expect hungry_day == date and today <= date
      reserved + short
    }
  }

  expect first_hungry_day(forecast, advised, ends_on) is none
  expect first_hungry_day(forecast, advised - 1, ends_on) is not none
}
