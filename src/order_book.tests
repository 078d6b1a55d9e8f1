import calls { Seen }
import test_tabs { BrowserTab, css, in_row }
import server/saved_state
import server/scenarios { TestClient, kill, start, wait }
import ./farms {
  Farm, counted_last_week, expecting_ann, feeding_one_a_day, filling_the_loft, older_book,
  overstocked, planner, staying_away,
}
import ./helpers {
  canceling, day, id_of, open_farm, owner_with, plan_of, recording, refusal, releasing, removing,
  rename, requesting, reserving, rows_of, saving, statement_of, undoing,
}
import ./main { play }
import ./people { invited }
import ./records { Pickup }
import ./roles { Role }

with scenarios

test "the farm sees what's due, and marks it collected as the owner watches" with test_tabs {
  play(() => {
    (farmer, ann, bo) = (open_farm(200), owner_with("ann", 60), owner_with("bo", 50))
    _ = ann.send(requesting(ann, 10, "2027-03-09"))
    _ = ann.send(requesting(ann, 20, "2027-03-02", note: "At noon"))
    _ = bo.send(requesting(bo, 15, "2027-03-01"))
    wait(24h)
    (tab, anns_tab) = (farmer.open_tab("/"), ann.open_tab("/"))
    expect tab.address() == "/pickups"
    expect tab.texts(css(".card hgroup p")) == ["35 bales in 2 loads", "10 bales in 1 load"]
    expect tab.texts(css("#due li p")) == ["15 bales for bo Overdue", "20 bales for ann Today"]

    tab.click(in_row("At noon", "Mark collected"))
    expect tab.has_text(css(".toasts"), "Marked 20 bales collected.")
    tab.click(in_row("bo", "More"))
    tab.click("Different count or day…")
    tab.type("Bales", "14")
    tab.type("Collected on", "2027-03-01")
    tab.click("Save")
    expect tab.texts(css("#collected li")) == [
      "Mon Mar 1 14 bales for bo bo@example.com 15 bales requested Marked by Farmer (farmer@example.com) Undo",
      "Tue Mar 2 20 bales for ann ann@example.com At noon Marked by Farmer (farmer@example.com) Undo",
    ]
    wait(3s)
    expect anns_tab.texts(css(".stats dd")) == ["60", "20", "10", "30"]

    expect tab.is_visible("No pickup has been undone this season.")
    tab.click(in_row("At noon", "Undo"))
    tab.click("Undo the pickup")
    expect tab.texts(css("#due li p")) == ["20 bales for ann Today"]
    tab.click("Barn")
    expect tab.texts(css(".stats dd")) == ["186", "96", "90"]
  })
}

test "an owner who cancels just as their load is collected is told so" with test_tabs {
  play(() => {
    (farmer, ann) = (open_farm(200), owner_with("ann", 60))
    _ = ann.send(requesting(ann, 20))
    (barn_tab, tab) = (farmer.open_tab("/pickups"), ann.open_tab("/"))
    tab.click("Cancel")
    tab.set_network(:late_request(2s))
    tab.click("Cancel the load")
    barn_tab.click("Mark collected")
    wait(5s)
    expect tab.has_text(css("body"), "That load has already been collected.")
    expect tab.texts(css(".stats dd")) == ["60", "20", "0", "40"]
  })
}

test "only the latest collected loads are listed, and only to the farm" {
  play(() => {
    (farmer, ann) = (open_farm(500), owner_with("ann", 500))
    for bales in reverse 1..=17 {
      farmer.send(recording(ann, bales, "2027-02-{bales.zero_pad(2)}"))
    }

    listed = farmer.send(Server.order_book.pickups()).collected
    expect listed.size == 15 and listed[0].load.bales == 1 and listed[14].load.bales == 15
    expect refusal(ann, Server.order_book.pickups()) == "Only the farm can see that."
  })
}

test "the load that was just marked heads the latest collected, whatever its day" with test_tabs {
  play(() => {
    Farm { farmer, hal, bo, .. } = expecting_ann()
    bo.send(reserving(bo, 100))
    for _ in 0..15 { hal.send(recording(bo, 1, "2027-03-01")) }
    (tab, rows) = (hal.open_tab("/pickups"), css("#collected li p"))
    tab.click("Mark collected")
    bos = List.filled(14, Text("1 bale for bo"))
    expect tab.texts(rows) == ["20 bales for ann"] + bos
    expect tab.is_visible(in_row("20 bales", "Undo"))

    hal.send(recording(bo, 5, "2027-02-20"))
    if each(false, true) {
      kill()
      start([])
    }

    tab.reload()
    expect tab.texts(rows) == ["5 bales for bo", "20 bales for ann"] + bos[1..]
    sheet = rows_of(farmer.get("/loads.csv"))
    expect sheet[1..3] == ["2027-02-20,bo,5,,bo@example.com", "2027-03-01,ann,20,,ann@example.com"]
    expect sheet[3..].count(line => line == "2027-03-01,bo,1,,bo@example.com") == 15
  })
}

fn ids_by_marking(db: State, caller: Caller) -> List<Text> {
  last_marked(standing_loads(db, caller).collected).map(it => it.load.id)
}

test "pickups that an earlier build marked come last, by day and then by when they were entered" {
  var db =
    older_book([("a", "2027-02-27"), ("b", "2027-02-28"), ("c", "2027-02-27"), ("d", "2027-03-01")])
  var tx =
    saved_state.fake_tx("hal", time.parse("2027-03-01T09:00:00Z") else never, Role.farmhand.rank())
  hal = access.writer(tx)
  expect ids_by_marking(db, hal) == ["d", "b", "c", "a"]

  loads.undo(edit db, edit tx, Seen.of(loads.tickets(db, hal, "ann")[0]))
  long_ago = Pickup { day: day("2027-01-01"), bales: 30 }
  loads.collect(edit db, edit tx, Seen.of(loads.tickets(db, hal, "ann")[0]), long_ago)
  expect ids_by_marking(db, hal) == ["a", "d", "b", "c"]
}

test "the order book puts those who are short first, and only the farm sees it" with test_tabs {
  play(() => {
    farmer = open_farm(500)
    expect farmer.open_tab("/owners").is_visible("Nobody has reserved hay yet.")
    ann = feeding_one_a_day(farmer, "ann", 130)
    _ = ann.send(requesting(ann, 25))
    _ = (feeding_one_a_day(farmer, "bo", 95), feeding_one_a_day(farmer, "cy", 80))
    _ = owner_with("di", 40)

    tab = farmer.open_tab("/owners")
    expect tab.texts(css(".stats dd")) == ["25", "2 owners", "30", "1 owner", "155"]
    expect tab.texts(css("tbody tr")) == [
      "cy cy@example.com 80 60 0 20 7.0 20 short Apr 11",
      "bo bo@example.com 95 60 0 35 7.0 5 short Apr 26",
      "ann ann@example.com 130 60 25 45 7.0 30 to spare",
      "di di@example.com 40 0 0 40",
    ]
    tab.click("cy")
    expect tab.is_visible("cy's hay") and tab.is_visible("Runs out on Apr 11")
    for address in ["/owners", tab.address()] {
      expect ann.open_tab(address).is_visible("Only the farm can see that.")
    }
  })
}

test "the bales to spare leave out any that can't be released" with test_tabs {
  play(() => {
    farmer = open_farm(1_000)
    _ = (staying_away(farmer, "ann", 40), staying_away(farmer, "bo", 120))
    (cy, tab) = (overstocked(farmer, "cy"), farmer.open_tab("/owners"))
    expect tab.texts(css(".stats dd")) == ["42", "1 owner", "48", "2 owners", "680"]
    expect tab.texts(css("tbody .badge")) == ["42 short", "38 to spare", "115 to spare"]

    _ = cy.send(requesting(cy, 10))
    wait(3s)
    expect tab.texts(css(".stats dd")) == ["42", "1 owner", "38", "1 owner", "680"]
    expect tab.texts(css("tbody .badge")) == ["42 short", "38 to spare", "115 to spare"]
  })
}

test "a row goes by its owner's plan, and so do the totals" with test_tabs {
  play(() => {
    farmer = open_farm(1_000)
    (ann, bo) = (filling_the_loft(farmer, "ann"), owner_with("bo", 20))
    _ = ann.send(saving(ann, plan_of("02-06", 0, 7)))
    _ = bo.send(saving(bo, plan_of("02-28", 2, 7, [("03-02", 14), ("03-01", 3.5)])))
    tab = farmer.open_tab("/owners")
    expect tab.texts(css(".stats dd")) == ["100", "1 owner", "10", "1 owner", "850"]
    expect tab.texts(css("tbody tr")) == [
      "bo bo@example.com 20 0 0 20 Plan 3.5 100 short Mar 12",
      "ann ann@example.com 130 120 0 10 Plan 7.0 46 to spare",
    ]

    ann.send(removing(ann))
    wait(3s)
    expect tab.texts(css(".stats dd")) == ["409", "2 owners", "0", "0 owners", "850"]
    expect tab.texts(css("tbody tr"))[0] == "ann ann@example.com 130 120 0 10 36.5 309 short Mar 2"
  })
}

// The first load lasts 20 days, so the season takes five times as much.
type FirstLoad = Int where 1 <= it <= 2
type Few = Int where 0 <= it <= 9
data Stable { first: FirstLoad, second: Few, waiting: Few, unrequested: Few }
type Stables = List<Stable> where it.size <= 3

fn owner_of(farmer: TestClient, name: Str, stable: Stable) -> TestClient {
  Stable { first, second, waiting, unrequested } = stable
  owner = owner_with(name, first + second + waiting + unrequested)
  farmer.send(recording(owner, first, "2027-01-21"))
  if second > 0 { farmer.send(recording(owner, second, "2027-02-10")) }
  if waiting > 0 { _ = owner.send(requesting(owner, waiting)) }
  owner
}

// Releases a bale at a time, until the server refuses or the owner has none to spare.
fn release_surplus(owner: TestClient) -> Int {
  var released = 0
  while statement_of(owner).forecast?.outlook is some(:lasts(spare)) and spare > 0 {
    if owner.post_call(releasing(owner, 1)).status() != 200 { break }
    released += 1
  }

  released
}

test "the bales to spare are just those that owners can then give up" (stables: Stables)
    with test_tabs {
  set_time_limit(5m)
  play(() => {
    farmer = open_farm(1_000)
    owners = List.filled_by(stables.size, i => owner_of(farmer, "owner{i}", stables[i]))
    tab = farmer.open_tab("/owners")
    shown = tab.texts(css(".stats dd"))
    tab.close()

    released = owners.map(release_surplus)
    givers = released.count(bales => bales > 0).with_noun("owner", "owners")
    expect (shown[2], shown[3]) == ("{released.sum()}", givers)
  })
}

// ## Running low

fn listed_low(tab: BrowserTab) -> List<Text> {
  wait(3s)
  tab.texts(css("#running-low li"))
}

test "those who need a load within six days are running low, by day and then by address"
    with test_tabs {
  play(() => {
    _ = open_farm(1_000)
    tab = invited("hal", :farmhand).0.open_tab("/pickups")
    expect tab.is_visible("No feeding plan needs another load within a week.")
    _ = (planner("ed", 50, 6), planner("flo", 50, 7), planner("gus", 50, 0), owner_with("ivy", 50))
    (gus, ed) =
      ("gus gus@example.com Needs a load by Mar 1", "ed ed@example.com Needs a load by Mar 7")
    expect listed_low(tab) == [gus, ed]

    rename(planner("al", 50, 6), "Zed")
    expect listed_low(tab) == [gus, "Zed al@example.com Needs a load by Mar 7", ed]
    tab.click("gus")
    expect tab.is_visible("Next load needed by Mar 1")
  })
}

test "an owner is running low until a load is requested in time" with test_tabs {
  play(() => {
    farmer = open_farm(1_000)
    (di, tab) = (counted_last_week(farmer, "di"), farmer.open_tab("/pickups"))
    farmer.send(undoing(di))
    expect listed_low(tab).is_empty()
    di.send(canceling(di))
    expect listed_low(tab) == ["di di@example.com Needs a load by Mar 6"]
    _ = di.send(requesting(di, 10, "2027-03-07"))
    expect listed_low(tab) == ["di di@example.com Needs a load by Mar 6"]
    di.send(canceling(di))
    _ = di.send(requesting(di, 10, "2027-03-06"))
    expect listed_low(tab).is_empty()
  })
}

test "nobody is running low once the season has ended" {
  play(() => {
    (farmer, _) = (open_farm(1_000, "2027-03-01"), planner("gus", 50, 0))
    expect farmer.send(Server.order_book.pickups()).running_low.size == 1
    wait(24h)
    expect farmer.send(Server.order_book.pickups()).running_low.is_empty()
  })
}

// ## Telling owners apart

test "the farm tells two owners with one name apart by their addresses" with test_tabs {
  play(() => {
    (farmer, ann, cy) = (open_farm(1_000), owner_with("ann", 40), owner_with("cy", 160))
    _ = (ann.send(requesting(ann, 20)), cy.send(requesting(cy, 10)))
    rename(cy, "ann")

    tab = farmer.open_tab("/pickups")
    expect tab.texts(css("#coming li > div"))
      == ["20 bales for ann Waiting ann@example.com", "10 bales for ann Waiting cy@example.com"]
    tab.click("Order book")
    expect tab.texts(css("tbody tr")).sorted()
      == ["ann ann@example.com 40 0 20 20", "ann cy@example.com 160 0 10 150"]
    tab.type(css("input[type=search]"), "cy@")
    wait(1s)
    expect tab.texts(css("tbody tr")) == ["ann cy@example.com 160 0 10 150"]
    tab.click("ann")
    expect tab.texts(css("main > header hgroup > *"))[..2] == ["ann's hay", "cy@example.com"]
  })
}

fn expect_every_column_in_view(tab: BrowserTab, width: F64) {
  cells = tab.bounding_boxes(css("tbody td"))
  expect cells.size >= 8 and cells.all(cell => cell.x + cell.width <= width)
  expect not tab.overflows_horizontally(css(":has(> table)"))
}

test "a name of 100 letters leaves every column of the order book in view" with test_tabs {
  play(() => {
    farmer = open_farm(1_000)
    _ = staying_away(farmer, "ann", 40)
    rename(overstocked(farmer, "cy"), "W".repeat(100))
    tab = farmer.open_tab("/owners")
    tab.resize(1280, 800)
    expect_every_column_in_view(tab, 1280.0)
  })
}

test "the order book's columns stay in view on a tablet" with test_tabs {
  play(() => {
    farmer = open_farm(10_000)
    ann = staying_away(farmer, "annabel.fairweather", 40)
    _ = ann.send(saving(ann, plan_of("03-01", 5_000, 999.9)))
    rename(feeding_one_a_day(farmer, "cy", 9_000), "W".repeat(100))
    tab = farmer.open_tab("/owners")
    for width in [768, 769, 800, 900, 1024, 1088] {
      tab.resize(width, 800)
      expect_every_column_in_view(tab, F64(width))
    }
  })
}

// Gives the owner a load that's waiting, one that's collected and one that was undone.
fn handle_loads(handler: TestClient, owner: TestClient) {
  handler.send(recording(owner, 5, "2027-02-01"))
  handler.send(recording(owner, 5, "2027-02-20"))
  handler.send(recording(owner, 5, "2027-03-01"))
  handler.send(undoing(owner))
  _ = owner.send(requesting(owner, 5))
}

// Neither of these is on any screen unless it's someone's name.
const shared_names: [Str] = ["Maple Ridge", "\u{200b}\u{200b}\u{2800}"]

test "wherever the farm picks out a person, it has their address, which no other owner is sent"
    with test_tabs {
  play(() => {
    (farmer, (hal, _)) = (open_farm(1_000), invited("hal", :farmhand))
    (ann, cy) = (owner_with("ann", 40), owner_with("cy", 40))
    name = shared_names[each(0..shared_names.size)]
    for owner in [copy ann, copy cy] { handle_loads(hal, owner) }
    _ = cy.send(saving(cy, plan_of("03-01", 0, 70)))
    for person in [copy ann, copy cy, copy hal] { rename(person, name) }

    for address in ["/pickups", "/owners", "/owners/{id_of(cy)}"] {
      shown = farmer.open_tab(address).texts(css("main")).join("")
      names = shown.split_text(name).list().size - 1
      expect names > 0 and shown.split_text("@example.com").list().size - 1 == names
    }

    for address in ["/", "/owners/{id_of(cy)}", "/owners/{id_of(ann)}", "/pickups", "/owners"] {
      received = cy.open_tab(address).received_text()
      expect received.contains(id_of(cy))
      expect ["ann", "hal", "farmer"].all(other => not received.contains("{other}@example.com"))
    }
  })
}

test "the longest names and addresses wrap on every screen, on a phone too" with test_tabs {
  set_time_limit(5m)
  play(() => {
    (farmer, (hal, _)) = (open_farm(1_000), invited("h".repeat(64), :farmhand))
    cy = owner_with("w".repeat(64), 21)  // He'll run out, so every column has something.
    handle_loads(hal, cy)
    farmer.send(releasing(cy, 1))
    _ = farmer.send(saving(cy, plan_of("03-01", 0, 70)))
    for person in [copy cy, copy hal, copy farmer] { rename(person, "W".repeat(100)) }

    (farms, owners) = (farmer.open_tab("/"), cy.open_tab("/"))
    for width in [1280, 390] {
      for tab in [copy farms, copy owners] { tab.resize(width, 800) }
      expect not owners.overflows_horizontally(css("html"))
      for address in [
        "/pickups",
        "/owners/{id_of(cy)}",
        "/barn",
        "/people",
        "/account",
        "/owners",
      ] {
        farms.visit(address)
        expect not farms.overflows_horizontally(css("html"))
      }

      expect_every_column_in_view(farms, F64(width))

      // These would be cut short, and so not widen the page.
      farms.visit("/pickups")
      for line in [
        "#coming .address",
        "#running-low .address",
        "#undone .undo",
        "#collected li:first-child small:last-child",
      ] {
        expect not farms.overflows_horizontally(css(line))
      }
    }
  })
}

test "the farm's top bar keeps its title on one line, and every link in view" with test_tabs {
  set_time_limit(5m)
  play(() => {
    farmer = open_farm(100)
    rename(farmer, each("Farmer", "Margaret Fairweather", "W".repeat(100)))
    tab = farmer.open_tab("/owners")
    tab.resize(1280, 800)
    one_line = tab.bounding_box(css(".brand"))
    for width in [769, 800, 863, 864, 900, 1024] {
      tab.resize(width, 800)
      title = tab.bounding_box(css(".brand"))
      expect (title.width, title.height) == (one_line.width, one_line.height)
      expect not tab.overflows_horizontally(css(".shell > header nav"))

      links = tab.bounding_boxes(css(".shell > header :is(a, button)"))
      expect links.size == 7 and links.all(link => link.x + link.width <= F64(width))
      for i in 1..links.size { expect links[i - 1].x + links[i - 1].width <= links[i].x }
    }
  })
}
