import calls { Seen }
import test_tabs { BrowserTab, css }
import server/scenarios
import ./farms { feeding_one_a_day, overstocked, staying_away }
import ./helpers {
  canceling, day, newest_load, open_farm, owner_with, recording, requesting, statement_of, undoing,
}
import ./loads
import ./main { play }

// Each season here ends on March 31, 2027.
fn on(today: Str, reserved: Count, loads: [(Str, Int)]) -> Forecast? {
  pickups = loads.map(((date, bales)) => Pickup { day: day("2027-{date}"), bales })
  project(reserved, pickups, day("2027-{today}"), day("2027-03-31"))
}

// That's two bales a day, and there are 90 days from January 1 through March 31.
const steady: [(Str, Int)] = [("01-01", 20), ("01-11", 20), ("01-21", 30)]

test "a reservation lasts with some to spare, lasts exactly, or runs out" {
  expect on("01-25", 200, steady)?.pace == Pace { bales: 40, days: 20 }
  expect on("01-25", 200, steady)?.outlook == Outlook.lasts(20)
  expect on("01-25", 180, steady)?.outlook == Outlook.lasts(0)
  expect on("01-25", 179, steady)?.outlook == Outlook.runs_out(day("2027-03-31"), 1)
  expect on("01-25", 100, steady)?.outlook == Outlook.runs_out(day("2027-02-20"), 80)
}

test "part of a bale isn't offered as spare" {
  // At 10 bales a week, 90 days take 128.6.
  expect on("01-08", 130, [("01-01", 10), ("01-08", 10)])?.outlook == Outlook.lasts(1)
}

test "there's no forecast until a haul comes a week after the first load" {
  expect on("02-01", 100, []) is none
  expect on("02-01", 100, [("01-01", 20)]) is none
  expect on("02-01", 100, [("01-01", 20), (each("01-01", "01-02", "01-07"), 20)]) is none
}

test "there's a forecast on the season's last day, and none after it" {
  expect on("03-31", 200, steady) is not none and on("04-01", 200, steady) is none
}

test "a long weekend's loads are one haul" {
  expect on("01-31", 200, [("01-01", 40), ("01-29", 20), ("01-31", 20)])?.pace
    == Pace { bales: 40, days: 28 }
  expect on("02-01", 200, [("01-01", 40), ("01-29", 20), ("02-01", 20)])?.pace
    == Pace { bales: 60, days: 31 }
}

test "the pace slows once the last haul should have been eaten" {
  expect on("02-05", 200, steady)?.pace == Pace { bales: 40, days: 20 }
  expect on("02-06", 200, steady)?.pace == Pace { bales: 70, days: 36 }
}

test "someone who comes every day still gets a pace, though each load is close to the last" {
  days = day("2027-01-01").through(day("2027-01-10"))
  pickups = days.map(date => Pickup { day: date, bales: 2 })
  expect project(180, pickups, days[9], day("2027-03-31"))?.pace == Pace { bales: 14, days: 7 }
  expect project(180, pickups[..9], days[9], day("2027-03-31")) is none
}

test "the largest reservation can be forecast over the whole calendar" {
  (first, last) = (day("0000-01-01"), day("9999-12-31"))
  pickups = [Pickup { day: day("0000-01-08"), bales: 1 }, Pickup { day: first, bales: 999_999 }]
  expect project(max_bales, pickups, last, last)?.outlook == Outlook.runs_out(last, 1)
}

type Offset = Int where 0 <= it <= 120
type Truckload = Int where 1 <= it <= 60
data Visit { days_ago: Offset, bales: Truckload }

data Feeding { since: Date, bales: Int, days: Int }

// Reads the pace off a wall calendar, which has the bales that were collected on each day. If it
// has slowed, the earlier one comes with it. This takes nothing from `project` or its helpers, so
// that it can disagree with them.
fn feeding_by_calendar(pickups: [Pickup], today: Date) -> (Feeding, Feeding?)? {
  since = (try pickups.min_by(pickup => pickup.day)).day
  calendar =
    since.through(today).map(date => pickups.sum(it => if it.day == date { it.bales } else { 0 }))
  latest = calendar.find_last_where(bales => bales > 0) else never
  var haul_start = max(latest - 2, 0)
  while calendar[haul_start] == 0 { haul_start += 1 }
  if haul_start < 7 { return none }

  between_hauls = Feeding { since, bales: calendar[..haul_start].sum(), days: haul_start }
  all_eaten = Feeding { since, bales: calendar.sum(), days: calendar.size - 1 }
  yesterday = today.plus_days(-1) else never
  has_lasted = first_hungry_day(between_hauls, calendar.sum(), yesterday) is none
  if has_lasted { (between_hauls, none) } else { (all_eaten, some(between_hauls)) }
}

// Feeds a day at a time, and gives the first day without enough. It counts in parts of a bale.
fn first_hungry_day(feeding: Feeding, reserved: Int, ends_on: Date) -> Date? {
  var left = reserved * feeding.days
  for date in feeding.since.through(ends_on) {
    left -= feeding.bales
    if left < 0 { return date }
  }

  none
}

test "a forecast agrees with feeding day by day, and following it leaves just enough" (
  visits: List<Visit>,
  uncollected: u8,
  days_left: Offset,
) {
  today = day("2027-03-01")
  ends_on = today.plus_days(days_left) else never
  pickups =
    visits.map(it => Pickup { day: today.plus_days(-it.days_ago) else never, bales: it.bales })
  reserved = visits.sum(it => it.bales) + Int(uncollected)
  projected = project(reserved, pickups, today, ends_on)
  (feeding, earlier) = feeding_by_calendar(pickups, today) else {
    expect projected is none
    return
  }

  forecast = projected else panic("there should be a forecast")
  expect Feeding { since: forecast.since, bales: forecast.pace.bales, days: forecast.pace.days }
    == feeding
  expect project(reserved, pickups.reversed(), today, ends_on) == forecast

  hungry_day = first_hungry_day(feeding, reserved, ends_on)
  advised = match forecast.outlook {
    :lasts(spare) => {
      expect hungry_day is none
      reserved - spare
    }
    :runs_out(date, short) => {
      expect hungry_day == date and today <= date
      reserved + short
    }
  }

  expect first_hungry_day(feeding, advised, ends_on) is none
  expect first_hungry_day(feeding, advised - 1, ends_on) is not none

  // From today on, add a bale at a time until the earlier pace leaves no hungry day.
  var warning: Shortfall? = none
  if earlier is some(pace) {
    var short = 0
    from_today = Feeding { ..pace, since: today }
    while first_hungry_day(from_today, Int(uncollected) + short, ends_on) is not none { short += 1 }
    if short > 0 {
      warning = Shortfall { pace: Pace { bales: pace.bales, days: pace.days }, short }
    }
  }

  expect forecast.at_earlier_pace == warning
}

// ## What the server passes to `project`, which its claims don't cover

test "a forecast goes by what really left the barn for that owner, and when" with scenarios {
  play(() => {
    (farmer, ann, bo) = (open_farm(500), owner_with("ann", 200), owner_with("bo", 50))
    farmer.send(recording(bo, 30, "2027-01-05"))
    _ = ann.send(requesting(ann, 35))
    really = Pickup { day: day("2027-01-21"), bales: 20 }
    farmer.send(Server.loads.collect(Seen.of(newest_load(ann)), really))
    farmer.send(recording(ann, 40, "2027-02-10"))
    farmer.send(recording(ann, 15, "2027-01-10"))
    farmer.send(undoing(ann))

    expected = Forecast {
      since: really.day,
      pace: Pace { bales: 20, days: 20 },
      outlook: :lasts(100),
      at_earlier_pace: none,
    }

    expect statement_of(ann).forecast == expected
    ann.send(canceling(ann))
    expect statement_of(ann).forecast == expected
  })
}

// ## Through the page
// There are 100 days from January 21 through April 30, and today is 39 days after the first.

fn drawn(tab: BrowserTab, selector: Str, attribute: Str) -> Text {
  tab.attribute(css(selector), attribute) else panic("it has no such attribute")
}

test "an owner sees their surplus, and releases as much as they can" with scenarios, test_tabs {
  play(() => {
    ann = feeding_one_a_day(open_farm(500), "ann", 200)
    _ = ann.send(requesting(ann, 50))
    tab = ann.open_tab("/")
    expect tab.is_visible("100 bales to spare")
    expect tab.is_visible("At 7 bales a week, the reservation lasts through Apr 30.")
    expect drawn(tab, ".in-barn", "d") == "M0 100 V0 H0 V10 H20 V30 H39 V100 Z"
    expect drawn(tab, ".today", "x1") == "39%"
    expect drawn(tab, ".pace", "x2") == "100%" and drawn(tab, ".pace", "y2") == "50%"
    expect tab.texts(css(".plot text"))
      == ["0", "100", "200", "Jan 21", "Mar 1", "Apr 1", "Apr 30", "Today"]

    tab.click("Release 90 bales")
    tab.click("Release")
    expect tab.is_visible("10 bales to spare") and tab.count(css("#forecast button")) == 0
  })
}

test "an owner sees the day that they'll run out, and reserves enough" with scenarios, test_tabs {
  play(() => {
    tab = feeding_one_a_day(open_farm(500), "ann", 80).open_tab("/")
    expect tab.is_visible("Runs out on Apr 11")
    expect tab.has_text(css("#forecast"), "it would take another 20 bales to get through Apr 30.")
    expect drawn(tab, ".pace", "x2") == "80%" and drawn(tab, ".pace", "y2") == "100%"
    expect drawn(tab, ".gap", "width") == "20%"

    tab.click("Reserve 20 bales")
    tab.click("Reserve")
    expect tab.is_visible("Just enough") and tab.count(css(".gap")) == 0
  })
}

test "an owner who is short is offered only what the barn has free" with scenarios, test_tabs {
  play(() => {
    tab = feeding_one_a_day(open_farm(85), "ann", 80).open_tab("/")
    expect tab.is_visible("The barn has 5 bales free. Other owners may release more.")
    expect tab.texts(css("#forecast button")) == ["Reserve 5 bales"]
  })
}

test "a load that's only been requested doesn't start a forecast" with scenarios, test_tabs {
  play(() => {
    (farmer, ann) = (open_farm(500), owner_with("ann", 80))
    farmer.send(recording(ann, 20, "2027-01-21"))
    _ = ann.send(requesting(ann, 20, "2027-03-01"))
    expect ann.open_tab("/").is_visible("Too early to tell")
  })
}

test "an owner whose haul straddles the first week is told why there's no forecast yet"
    with scenarios, test_tabs {
  play(() => {
    (farmer, ann) = (open_farm(500), owner_with("ann", 80))
    for date in ["2027-02-20", "2027-02-26", "2027-02-28"] { farmer.send(recording(ann, 5, date)) }
    tab = ann.open_tab("/")
    expect tab.is_visible("Too early to tell")
    expect tab.has_text(css("#forecast"), "it can take two days longer")

    farmer.send(recording(ann, 5, "2027-03-01"))
    expect statement_of(ann).forecast is not none
  })
}

test "an owner who has fed all their hay is told that it's running out now"
    with scenarios, test_tabs {
  play(() => {
    (farmer, ann) = (open_farm(500), owner_with("ann", 30))
    farmer.send(recording(ann, 20, "2027-01-21"))
    farmer.send(recording(ann, 10, "2027-02-10"))
    tab = ann.open_tab("/")
    expect tab.is_visible("Runs out about now") and not tab.is_visible("Request a load")
  })
}

// ## When staying away has slowed the pace

fn warning_of(bales: Str) -> Text {
  "The pace has slowed. At the earlier pace of 14 bales a week, it would take another {bales}."
}

test "an owner whose hay ran out is told what their earlier pace needs" with scenarios, test_tabs {
  play(() => {
    tab = staying_away(open_farm(1_000), "ann", 40).open_tab("/")
    expect tab.is_visible("Runs out about now")
    expect tab.is_visible(
      "At 4.7 bales a week, it would take another 42 bales to get through Apr 30."
    )
    expect tab.texts(css("#forecast button")) == ["Reserve 42 bales"]
    expect tab.texts(css("#earlier-pace")) == [warning_of("122 bales")]
  })
}

test "uncollected bales count toward the earlier pace, waiting or not" with scenarios, test_tabs {
  play(() => {
    bo = staying_away(open_farm(1_000), "bo", 120)
    if each(false, true) { _ = bo.send(requesting(bo, 30)) }
    tab = bo.open_tab("/")
    expect tab.is_visible("38 bales to spare")
    expect tab.texts(css("#earlier-pace")) == [warning_of("42 bales")]
  })
}

test "the earlier pace isn't given if it's covered, or hasn't slowed" with scenarios, test_tabs {
  play(() => {
    farmer = open_farm(1_000)
    expect staying_away(farmer, "bo", 161).open_tab("/").texts(css("#earlier-pace"))
      == [warning_of("1 bale")]
    for owner in [staying_away(farmer, "di", 162), overstocked(farmer, "cy")] {
      tab = owner.open_tab("/")
      expect tab.is_visible("Lasts until spring") and tab.count(css("#earlier-pace")) == 0
    }
  })
}
