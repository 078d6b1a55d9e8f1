import test_tabs { BrowserTab, css, in_row }
import server/scenarios { TestClient, wait }
import ./account { joined }
import ./farms { Farm, counted_last_week, expecting_ann, filling_the_loft, planner, staying_away }
import ./helpers {
  canceling, day, end_season_on, gist, id_of, open_farm, opening, owner_with, plan_of, recording,
  releasing, requesting, reserving, saving, statement_of, undoing,
}
import ./main { play }
import ./order_book
import ./people { invited }
import ./records { RateChange }

// Today is March 1, and there are 61 days from it through April 30.
fn by(
  plan: Plan,
  uncollected: Count,
  pickups: [(Str, Int)] = [],
  waiting: [(Str, Int)] = [],
  ends_on: Str = "04-30",
) -> PlanForecast {
  (today, last) = (day("2027-03-01"), day("2027-{ends_on}"))
  gone = pickups.map(((date, bales)) => Pickup { day: day("2027-{date}"), bales })
  due = waiting.map(((date, bales)) => WaitingLoad { due_on: day("2027-{date}"), bales })
  project(plan, uncollected, gone, due, today, last) else panic("there should be a forecast")
}

test "a change counts from its day, in any order, and only up to the season's end" {
  plan = plan_of("03-01", 10, 7, [("04-16", 3.5), ("05-11", 700), ("03-15", 17.5)])
  expect by(plan, 100).outlook == Outlook.lasts(8)
  expect by(plan, 100, ends_on: "03-31").outlook == Outlook.lasts(53)
  expect by(plan, 100, ends_on: "05-10").outlook == Outlook.lasts(3)
  expect by(plan, 100, ends_on: "05-11").outlook == Outlook.runs_out(day("2027-05-11"), 97)
}

test "pickups count from the count's day through today, and earlier ones add nothing" {
  pickups: [(Str, Int)] = [("03-01", 4), ("02-21", 100), ("02-22", 15)]
  expect by(plan_of("02-22", 18, 10.5), 0, pickups).at_home == 26
  expect by(plan_of("03-01", 18, 10.5), 0, pickups).at_home == 22
}

test "a past day without a full day's hay leaves zero, and today isn't such a day" {
  // Half a bale is left on February 23, and it isn't carried to the pickup on the 28th.
  forecast = by(plan_of("02-22", 2, 10.5), 0, [("02-28", 3)])
  expect forecast.ran_out_on == day("2027-02-23") and forecast.parts_left == 105
  expect by(plan_of("02-22", 7, 7), 0).ran_out_on is none
}

test "fractions are kept until the answer" {
  // Seventy days at a tenth of a bale a week take exactly one.
  expect by(plan_of("03-01", 1, 0.1), 0, ends_on: "05-09").outlook == Outlook.lasts(0)
  expect by(plan_of("03-01", 1, 0.1), 0, ends_on: "05-10").outlook
    == Outlook.runs_out(day("2027-05-10"), 1)
}

test "a horse that's fed nothing needs nothing" {
  forecast = by(plan_of("01-01", 0, 0), 0)
  expect forecast.outlook == Outlook.lasts(0)
  expect forecast.ran_out_on is none and forecast.next_load_by is none
}

test "a load that waits until after the season is reserved hay, but feeds no day" {
  forecast = by(plan_of("03-01", 0, 7), 61, waiting: [("05-01", 61)])
  expect forecast.outlook == Outlook.lasts(0) and forecast.next_load_by == day("2027-03-01")
}

test "there's a forecast on the season's last day, and none after it" {
  plan = plan_of("03-01", 0, 7)
  expect by(plan, 1, ends_on: "03-01").outlook == Outlook.lasts(0)
  expect project(plan, 1, [], [], day("2027-03-02"), day("2027-03-01")) is none
}

test "the largest plan can be forecast at the calendar's end" {
  (first, last) = (day("9997-12-31"), day("9999-12-31"))
  plan = Plan { counted_on: first, at_home: 1_000_000, rate: 999.9, changes: [] }
  pickups = [Pickup { day: first, bales: 1_000_000 }]
  expect project(plan, 0, pickups, [], last, last)?.outlook == Outlook.lasts(1_895_581)
}

// ## A plain model
// It keeps a loft, and feeds from it a day at a time. It takes nothing from `project` or its
// helpers, so that it can disagree with them.

type Offset = Int where 0 <= it <= 40
type Truckload = Int where 1 <= it <= 30
type Tenths = Int where 0 <= it <= 250
data Trip { days: Offset, bales: Truckload }
data Diet { days: Offset, tenths: Tenths }

// A bale is 700 flakes, so that a day's feed is a whole number of them.
data Loft { flakes: Int, first_hungry: Date? = none }

fn Loft.feed(edit self, plan: Plan, date: Date) {
  var rate = plan.rate
  for earlier in plan.counted_on.through(date) {
    if plan.changes.first_where(it => it.day == earlier) is some(change) { rate = change.rate }
  }

  wanted = rate.units * 700 / 10 / 7
  if @flakes < wanted and @first_hungry is none { @first_hungry = date }
  @flakes = max(@flakes - wanted, 0)
}

fn Loft.stock(edit self, loads: [Pickup], date: Date) {
  for load in loads {
    if load.day == date { @flakes += 700 * load.bales }
  }
}

fn first_hungry_day(plan: Plan, flakes: Int, loads: [Pickup], days: [Date]) -> Date? {
  var loft = Loft { flakes }
  for date in days {
    loft.stock(loads, date)
    loft.feed(plan, date)
  }

  loft.first_hungry
}

fn from_today(days: Int) -> Date { day("2027-03-01").plus_days(days) else never }

test "a plan's forecast agrees with feeding day by day, and following it leaves just enough" (
  count: Trip,
  tenths: Tenths,
  diets: List<Diet>,
  collected: List<Trip>,
  requested: List<Trip>,
  unrequested: u8,
  days_left: Offset,
) {
  var plan = Plan {
    counted_on: from_today(-count.days),
    at_home: count.bales - 1,
    rate: Rate.units(tenths),
    changes: [],
  }

  for i, diet in diets {
    date = from_today(2 * diet.days + 1 - count.days - i % 2 * diet.days)
    if plan.changes.size < 12 and plan.changes.all(it => it.day != date) {
      plan.changes.push(RateChange { id: u32(i), day: date, rate: Rate.units(diet.tenths) })
    }
  }

  (today, days) = (from_today(0), from_today(0).through(from_today(days_left)))
  pickups = collected.map(it => Pickup { day: from_today(-it.days), bales: it.bales })
  waiting = requested.map(it => WaitingLoad { due_on: from_today(it.days - 5), bales: it.bales })
  uncollected = requested.sum(it => it.bales) + Int(unrequested)
  forecast = project(plan, uncollected, pickups, waiting, today, from_today(days_left))
    else panic("there should be a forecast")

  var home = Loft { flakes: 700 * plan.at_home }
  for date in plan.counted_on.through(today) {
    home.stock(pickups, date)
    if date < today { home.feed(plan, date) }
  }

  expect (forecast.at_home, forecast.ran_out_on) == (home.flakes / 700, home.first_hungry)
  arriving = waiting.map(load => Pickup { day: max(load.due_on, today), bales: load.bales })
  expect forecast.next_load_by == first_hungry_day(plan, home.flakes, arriving, days)

  all_hay = home.flakes + 700 * uncollected
  hungry_day = first_hungry_day(plan, all_hay, [], days)
  advised = match forecast.outlook {
    :lasts(spare) => {
      expect hungry_day is none
      all_hay - 700 * spare
    }
    :runs_out(date, short) => {
      expect hungry_day == date
      all_hay + 700 * short
    }
  }

  expect forecast.parts_left * 10 == all_hay
  expect advised >= 0 and first_hungry_day(plan, advised, [], days) is none
  expect first_hungry_day(plan, advised - 700, [], days) is not none
}

// ## Through the page

test "an owner who filled her loft has bales to spare by her plan" with scenarios, test_tabs {
  play(() => {
    ann = filling_the_loft(open_farm(1_000), "ann")
    tab = ann.open_tab("/")
    expect tab.has_text(css("#forecast"), "another 309 bales")
    expect tab.attribute("make a feeding plan", "href") == "#plan"

    tab.click("Make a plan")
    tab.type("Counted on", "2027-02-06")
    tab.type("Bales at home", "0")
    tab.type("Bales fed a week", "7")
    tab.click("Save")
    expect gist(tab) == ["46 bales to spare", "97 bales at home today", "No other load is needed."]
    expect tab.is_visible("By the feeding plan, the hay lasts through Apr 30.")
    expect tab.is_visible("The loads so far come to 36.5 bales a week.")
    expect tab.texts(css("#forecast button")) == ["Release 10 bales"]
    expect tab.count(css("#earlier-pace, #ran-out, #forecast a")) == 0

    tab.click("Remove")
    tab.click("Remove the plan")
    expect tab.has_text(css("#forecast"), "another 309 bales")
    expect tab.count(css("#earlier-pace")) == 1
  })
}

// Returns an owner who has reserved 100, has 10 at home, and will feed 101.5.
fn changing_diet(name: Str) -> TestClient {
  owner = owner_with(name, 100)
  _ = owner.send(saving(owner, plan_of("03-01", 10, 7, [("04-16", 3.5), ("03-15", 17.5)])))
  owner
}

test "a plan gives a forecast with no loads, which follows the season's end"
    with scenarios, test_tabs {
  play(() => {
    (farmer, bo) = (open_farm(1_000), changing_diet("bo"))
    tab = bo.open_tab("/")
    expect gist(tab) == ["8 bales to spare", "10 bales at home today", "Next load needed by Mar 11"]
    expect not tab.has_text(css("#forecast"), "The loads so far")
    for (last_day, spare) in [("05-10", 3), ("03-31", 53), ("04-30", 8)] {
      end_season_on(farmer, "2027-{last_day}")
      expect gist(tab)[0] == "{spare} bales to spare"
    }

    tab.click("Release 8 bales")
    tab.click("Release")
    expect gist(tab)[0] == "Just enough"
    bo.send(releasing(bo, 1))
    expect gist(tab)[0] == "Runs out on Apr 30"
    expect tab.is_visible(
      "By the feeding plan, it would take another 1 bale to get through Apr 30."
    )

    tab.click("Reserve 1 bale")
    tab.click("Reserve")
    expect gist(tab)[0] == "Just enough"
  })
}

test "an owner is told when the hay at home ran out, even after more has come"
    with scenarios, test_tabs {
  play(() => {
    cy = staying_away(open_farm(1_000), "cy", 40)
    _ = cy.send(saving(cy, plan_of("01-01", 0, 14)))
    (tab, warning) =
      (cy.open_tab("/"), "By this plan, the hay at home ran out on Jan 21. Count it again.")
    expect gist(tab) == ["Runs out about now", "0 bales at home today", "Next load needed by Mar 1"]
    expect tab.texts(css("#forecast button")) == ["Reserve 122 bales"]
    expect tab.is_visible(warning) and tab.count(css("#earlier-pace")) == 0

    cy.send(reserving(cy, 30))
    invited("hal", :farmhand).0.send(recording(cy, 30, "2027-02-27"))
    expect gist(tab)
      == ["Runs out on Mar 14", "26 bales at home today", "Next load needed by Mar 14"]
    expect tab.texts(css("#forecast button")) == ["Reserve 96 bales"] and tab.is_visible(warning)
  })
}

fn expect_four_short(tab: BrowserTab, at_home: Int, next_load: Str) {
  expect gist(tab)
    == ["Runs out on Apr 28", "{at_home} bales at home today", "Next load needed by {next_load}"]
  expect tab.texts(css("#forecast button")) == ["Reserve 4 bales"]
}

test "the next load goes by the hay at home and the waiting loads" with scenarios, test_tabs {
  play(() => {
    di = counted_last_week(open_farm(1_000), "di")
    tab = di.open_tab("/")
    expect_four_short(tab, 22, "Mar 16")
    invited("hal", :farmhand).0.send(undoing(di))
    expect_four_short(tab, 7, "Mar 16")
    di.send(canceling(di))
    expect_four_short(tab, 7, "Mar 6")
    _ = di.send(requesting(di, 10, "2027-03-07"))
    expect_four_short(tab, 7, "Mar 6")
    di.send(canceling(di))
    _ = di.send(requesting(di, 10, "2027-03-06"))
    expect_four_short(tab, 7, "Mar 12")
  })
}

test "an owner who has released everything still has a forecast by their plan"
    with scenarios, test_tabs {
  play(() => {
    _ = open_farm(1_000)
    ed = planner("ed", 50, 6)
    ed.send(releasing(ed, 50))
    tab = ed.open_tab("/")
    expect gist(tab)[0] == "Runs out on Mar 7"
    expect tab.texts(css("#forecast button")) == ["Reserve 55 bales"]

    _ = ed.send(saving(ed, plan_of("03-01", 6, 0)))
    expect gist(tab) == ["6 bales to spare", "6 bales at home today", "No other load is needed."]
    expect tab.count(css("#forecast button")) == 0
  })
}

test "a plan gives no forecast after its season" with scenarios, test_tabs {
  play(() => {
    (farmer, gus) = (open_farm(1_000, "2027-03-01"), planner("gus", 50, 0))
    expect statement_of(gus).by_plan?.outlook == Outlook.lasts(49)
    wait(24h)
    tab = gus.open_tab("/")
    expect tab.count(css("#forecast, #plan button")) == 0 and tab.count(css("#plan li")) == 2

    farmer.send(opening("2027-04-30", bales: 1_000))
    gus.send(reserving(gus, 50))
    expect gist(tab) == ["Too early to tell"] and tab.is_visible("There's no plan.")
    expect tab.is_visible("make a feeding plan")
    expect not invited("hal", :farmhand).0
      .open_tab("/owners/{id_of(gus)}")
      .is_visible("make a feeding plan")
  })
}

test "a plan's chart starts today, and bends at each change until the hay or the season ends"
    with scenarios, test_tabs {
  play(() => {
    _ = open_farm(1_000, "2027-04-19")  // That's 50 days.
    bo = owner_with("bo", 90)
    tab = bo.open_tab("/")
    changes: [(Str, Rate)] = [("04-10", 3.5), ("04-20", 70), ("03-11", 14), ("02-28", 7)]
    _ = bo.send(saving(bo, plan_of("02-27", 11, 0, changes)))
    wait(3s)
    expect tab.attribute(css(".pace"), "points") == "0,0 20,10 80,70 100,75"
    expect tab.texts(css(".plot text")) == ["0", "50", "100", "Mar 1", "Apr 1", "Apr 19", "Today"]
    expect tab.count(css(".gap")) == 0

    bo.send(releasing(bo, 50))
    wait(3s)
    expect tab.attribute(css(".pace"), "points") == "0,0 20,20 60,100"
    expect tab.attribute(css(".gap"), "width") == "40%"

    bo.send(releasing(bo, 40))
    for (rate, points) in [(Rate(0), "0,100 100,100"), (Rate(7), "0,100 0,100")] {
      _ = bo.send(saving(bo, plan_of("03-01", 0, rate)))
      wait(3s)
      expect tab.attribute(css(".pace"), "points") == points
    }
  })
}

fn axis_dates() -> Text { css(".plot text[dy='22']") }

test "a chart's axis gives a month's first day as a date" with scenarios, test_tabs {
  play(() => {
    _ = open_farm(1_000)
    bo = owner_with("bo", 100)
    _ = bo.send(saving(bo, plan_of("02-01", 40, 3.5, [("02-15", 7)])))
    expect bo.open_tab("/").texts(axis_dates()) == ["Mar 1", "Apr 1", "Apr 30"]
  })
}

test "the dates on a chart's axis stay apart, however long the season is"
    with scenarios, test_tabs {
  set_time_limit(5m)
  play(() => {
    farmer = open_farm(1_000)
    bo = planner("bo", 100, 10)
    wait(24h * 19)  // The axis then starts with a wide date.
    tab = bo.open_tab("/")
    for last_day in ["2027-05-12", "2027-06-22", "2027-09-30", "2028-04-30", "2028-09-20"] {
      end_season_on(farmer, last_day)
      wait(3s)
      for width in [360, 390, 769, 800, 860, 900, 1024, 1280] {
        tab.resize(width, 800)
        dates = tab.bounding_boxes(axis_dates())
        expect dates.size >= (if width > 768 { 3 } else { 2 })  // A phone may only fit the ends.
        for i in 1..dates.size { expect dates[i - 1].x + dates[i - 1].width < dates[i].x }
      }
    }
  })
}

// ## A load that may already be at home

const still_waiting: Str = "A load that was due before this count is still waiting. If it's already at home, ask the farm to mark it with its true day."

fn offers(tab: BrowserTab) -> List<Text> { tab.texts(css("#forecast button")) }

test "no release is offered while a load that was due before the count is waiting"
    with scenarios, test_tabs {
  play(() => {
    Farm { farmer, hal, ann, .. } = expecting_ann()
    wait(24h * 4)
    _ = ann.send(saving(ann, plan_of("03-05", 20, 7)))
    (tab, address) = (ann.open_tab("/"), "/owners/{id_of(ann)}")
    for screen in [copy tab, farmer.open_tab(address), hal.open_tab(address)] {
      expect gist(screen)[0] == "63 bales to spare" and offers(screen).is_empty()
      expect screen.is_visible(still_waiting)
    }

    tab.click("Release some")
    tab.type("Bales", "1")
    tab.click("Release")
    expect gist(tab)[0] == "62 bales to spare" and offers(tab).is_empty()
  })
}

test "a load that was due on the count's day can't be in that morning's count"
    with scenarios, test_tabs {
  play(() => {
    ann = expecting_ann().ann
    wait(24h * 4)
    _ = ann.send(saving(ann, plan_of("03-04", 20, 7)))
    tab = ann.open_tab("/")
    expect offers(tab) == ["Release 62 bales"] and not tab.is_visible(still_waiting)
  })
}

test "an owner who is short is warned too and can reserve more, and canceling the load settles it"
    with scenarios, test_tabs {
  play(() => {
    ann = expecting_ann().ann
    wait(24h * 4)
    _ = ann.send(saving(ann, plan_of("03-05", 20, 21)))
    tab = ann.open_tab("/")
    expect offers(tab) == ["Reserve 51 bales"] and tab.is_visible(still_waiting)

    tab.click("Cancel")
    tab.click("Cancel the load")
    expect offers(tab) == ["Reserve 51 bales"] and not tab.is_visible(still_waiting)
  })
}

test "an overdue load is marked with its true day, which puts the plan right"
    with scenarios, test_tabs {
  play(() => {
    Farm { hal, ann, .. } = expecting_ann()
    wait(24h * 4)
    _ = ann.send(saving(ann, plan_of("03-05", 20, 7)))
    (tab, hals) = (ann.open_tab("/"), hal.open_tab(each("/pickups", "/owners/{id_of(ann)}")))
    hals.click("Mark collected")
    expect hals.is_visible("What was collected?")
    expect (hals.value("Bales"), hals.value("Collected on")) == ("20", "")
    hals.click("Save")
    expect hals.is_visible("This is required.") and statement_of(ann).collected == 0

    (on, at_home, next_load, spare) = each(("04", 20, "Mar 25", 43), ("05", 40, "Apr 14", 63))
    hals.type("Collected on", "2027-03-{on}")
    hals.click("Save")
    expect gist(tab)[1..] == ["{at_home} bales at home today", "Next load needed by {next_load}"]
    expect offers(tab) == ["Release {spare} bales"] and not tab.is_visible(still_waiting)
  })
}

type MarchDay = Int where 1 <= it <= 5
type Trailerful = Int where 1 <= it <= 10
type Fate = taken | in_the_barn | canceled
data Order { due: MarchDay, bales: Trailerful, fate: Fate }
type Orders = List<Order> where 1 <= it.size <= 4

// Ann has 10 at home on March 1 and 100 reserved, and will feed 61. So 49 are spare, wherever they
// are. She takes some loads on their days, and the farmer only marks them on March 5.
test "however late her loads are marked, an owner is offered her true surplus or else a warning" (
  orders: Orders,
) with scenarios, test_tabs {
  set_time_limit(5m)
  play(() => {
    (farmer, ann) = (open_farm(1_000), owner_with("ann", 100))
    for i, order in orders {
      _ = ann.send(requesting(ann, order.bales, "2027-03-0{order.due}", note: "Order {i}"))
      if order.fate is :canceled { ann.send(canceling(ann)) }
    }

    wait(24h * 4)
    tab = farmer.open_tab("/owners/{id_of(ann)}")
    expect_true_offers(tab, ann, orders)
    for i, order in orders {
      if order.fate is not :taken { continue }
      tab.click(in_row("Order {i}", "Mark collected"))
      if tab.is_visible("What was collected?") {
        tab.type("Collected on", "2027-03-0{order.due}")
        tab.click("Save")
      }

      expect_true_offers(tab, ann, orders)
    }
  })
}

// Ann enters what she really had on each morning in turn.
fn expect_true_offers(tab: BrowserTab, ann: TestClient, orders: [Order]) {
  waiting = statement_of(ann).loads.filter(load => load.status is :waiting)
  for morning in 1..=5 {
    taken = orders.filter(it => it.fate is :taken and it.due < morning).sum(it => it.bales)
    _ = ann.send(saving(ann, plan_of("03-0{morning}", 10 + taken - (morning - 1), 7)))
    wait(3s)
    is_in_doubt = waiting.any(load => load.day.day < morning)
    expect offers(tab).all(offer => offer == "Release 49 bales")
    expect offers(tab).is_empty() == is_in_doubt and tab.is_visible(still_waiting) == is_in_doubt
  }
}

// ## Pickups in earlier seasons

fn open_next_season(farmer: TestClient, last_day: Str) {
  wait(24h)
  farmer.send(opening(last_day, bales: 1_000))
}

fn downloads(farmer: TestClient) -> List<Text> {
  ["/seasons/1/loads.csv", "/loads.csv"].map(path => farmer.get(path).body)
}

test "a plan counts its owner's pickups from last season, which stay in that season's book"
    with scenarios, test_tabs {
  play(() => {
    farmer = open_farm(1_000, "2027-03-01")
    (ann, bo) = (owner_with("ann", 100), owner_with("bo", 100))
    farmer.send(recording(ann, 60, "2027-02-25"))
    farmer.send(recording(bo, 30, "2027-02-26"))
    open_next_season(farmer, "2027-04-30")
    ann.send(reserving(ann, 20))
    before = downloads(farmer)
    _ = ann.send(saving(ann, each(plan_of("02-20", 10, 7), plan_of("02-26", 64, 7))))

    tab = ann.open_tab("/")
    expect gist(tab) == ["20 bales to spare", "60 bales at home today", "No other load is needed."]
    expect tab.is_visible("No loads have been requested yet.")
    expect farmer.open_tab("/owners").texts(css("tbody tr"))
      == ["ann ann@example.com 20 0 0 20 Plan 7.0 20 to spare"]
    expect farmer.send(Server.order_book.pickups()).running_low.is_empty()
    expect downloads(farmer) == before and before.map(sheet => sheet.lines().size) == [3, 1]
  })
}

type DaysAgo = Int where 0 <= it <= 9
data Haul { days_ago: DaysAgo, bales: Trailerful, is_bos: Bool, is_undone: Bool }
type Hauls = List<Haul> where it.size <= 5

// The seasons open on March 1, 2 and 3, so their pickups' days overlap. Ann may sit out the second.
test "a plan counts each of its owner's pickups since the count once, and nobody else's" (
  first: Hauls,
  second: Hauls,
  third: Hauls,
) with scenarios {
  set_time_limit(5m)
  play(() => {
    (farmer, ann, bo) = (open_farm(1_000, "2027-03-01"), joined("ann"), joined("bo"))
    var anns = List<Pickup>()
    for i, hauls in [copy first, copy second, copy third] {
      if i > 0 { open_next_season(farmer, "{from_today(i)}") }
      for haul in hauls {
        (owner, date) = (if haul.is_bos { bo } else { ann }, from_today(i - haul.days_ago))
        owner.send(reserving(owner, haul.bales))
        farmer.send(recording(owner, haul.bales, "{date}"))
        if haul.is_undone {
          farmer.send(undoing(owner))
          owner.send(canceling(owner))
        } else if not haul.is_bos {
          anns.push(Pickup { day: date, bales: haul.bales })
        }
      }
    }

    ann.send(reserving(ann, 1))
    for days_ago in 0..=12 {
      counted_on = from_today(2 - days_ago)
      _ = ann.send(saving(ann, Plan { counted_on, at_home: 20, rate: 7, changes: [] }))
      since = anns.filter(pickup => pickup.day >= counted_on).sum(pickup => pickup.bales)
      expect statement_of(ann).by_plan?.at_home == 20 + since - days_ago
    }

    // Her list and her pace only have the third season's.
    own = third.filter(haul => not haul.is_bos)
    kept = own.filter(haul => not haul.is_undone)
    pickups = kept.map(haul => Pickup { day: from_today(2 - haul.days_ago), bales: haul.bales })
    reserved = own.sum(haul => haul.bales) + 1
    expect statement_of(ann).loads.size == own.size
    expect statement_of(ann).forecast
      == forecast.project(reserved, pickups, from_today(2), from_today(2))
  })
}
