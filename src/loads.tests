import tasks
import test_tabs { BrowserTab, css, in_row }
import server/saved_state
import server/scenarios { TestClient, kill, start, wait }
import ./account { joined, signed_in }
import ./barn
import ./farms { Farm, expecting_ann, older_book }
import ./helpers {
  canceling, collecting, day, id_of, newest_load, open_farm, opening, overview, owner_with, plan_of,
  recording, refusal, releasing, rename, requesting, reserving, rows_of, saving, statement_of,
  undoing,
}
import ./main { play }
import ./order_book
import ./people { invited }
import ./roles { Role }

with scenarios

// The bales that are collected, waiting, and left to request.
fn totals(owner: TestClient) -> (Int, Int, Int) {
  statement = statement_of(owner)
  (statement.collected, statement.requested, statement.unrequested)
}

test "collected and requested loads never exceed the reservation, and can't be released" {
  play(() => {
    (farmer, ann) = (open_farm(100), owner_with("ann", 50))
    farmer.send(recording(ann, 20, "2027-03-01"))
    _ = ann.send(requesting(ann, 25))
    too_many = "That's 1 bale more than the reservation has left."
    expect refusal(ann, requesting(ann, 6)) == too_many
    expect refusal(farmer, recording(ann, 6, "2027-03-01")) == too_many
    expect refusal(farmer, collecting(ann, bales: 31)) == too_many
    expect refusal(ann, releasing(ann, 6)).ends_with("That leaves 5.")
    expect refusal(farmer, releasing(ann, 6)).ends_with("That leaves 5.")

    ann.send(canceling(ann))
    ann.send(releasing(ann, 30))
    expect totals(ann) == (20, 0, 0)
  })
}

test "a collection takes what was really loaded from the barn, and can be undone" {
  play(() => {
    (farmer, ann) = (open_farm(100), owner_with("ann", 60))
    _ = ann.send(requesting(ann, 20))
    farmer.send(collecting(ann, bales: 18))
    summary = farmer.send(Server.barn.summary())
    expect totals(ann) == (18, 0, 42)
    expect (summary.in_barn, summary.uncollected, overview(ann).free) == (82, 42, 40)

    farmer.send(undoing(ann))
    expect totals(ann) == (0, 20, 40) and farmer.send(Server.barn.summary()).in_barn == 100
  })
}

test "a short load can be undone even after the difference has been released" {
  play(() => {
    (farmer, ann) = (open_farm(100), owner_with("ann", 20))
    _ = ann.send(requesting(ann, 20))
    farmer.send(collecting(ann, bales: 15))
    ann.send(releasing(ann, 3))
    farmer.send(undoing(ann))
    expect totals(ann) == (0, 17, 0)
  })
}

test "a screen that's out of date can't change a load" {
  play(() => {
    (farmer, ann) = (open_farm(100), owner_with("ann", 50))
    _ = ann.send(requesting(ann, 20))
    (collect_it, cancel_it) = (collecting(ann), canceling(ann))
    farmer.send(collect_it)
    expect refusal(farmer, collect_it) == "That load has already been collected."
    expect refusal(ann, cancel_it) == "That load has already been collected."

    farmer.send(undoing(ann))
    expect farmer.send(collect_it) fails e and e.code == "changed_elsewhere"
    ann.send(canceling(ann))
    expect refusal(farmer, collect_it) == "That load has been canceled."
    expect refusal(farmer, undoing(ann)) == "That load isn't marked collected."
  })
}

test "of a request and a release that race for the same bales, just one gets them" {
  play(() => {
    (farmer, ann) = (open_farm(100), owner_with("ann", 30))
    racers = [ann.new_call(requesting(ann, 20)), farmer.new_call(releasing(ann, 20))]
    replies = simulate(only: [], () => tasks.map_index(2, i => racers[i].send()))
    expect replies.count(reply => reply.status() == 200) == 1
    expect replies.all(reply => reply.status() < 500) and totals(ann).2 == 10
  })
}

test "an owner can't touch another's loads or collect their own, but a farmhand can" {
  play(() => {
    _ = open_farm(100)
    (ann, bo, (hal, _)) = (owner_with("ann", 50), joined("bo"), invited("hal", :farmhand))
    _ = hal.send(requesting(ann, 5))
    expect refusal(bo, requesting(ann, 5)) == "That isn't your hay."
    expect refusal(bo, canceling(ann)) == "That isn't your hay."
    as_his_own = Seen.of(Ticket { ..newest_load(ann), owner_id: id_of(bo) })
    expect bo.send(Server.loads.cancel(as_his_own)) fails e and e.kind is :not_found
    for call in [collecting(ann), undoing(ann), recording(ann, 5, "2027-03-01")] {
      expect refusal(ann, call) == "Only the farm can say what was collected."
    }

    hal.send(canceling(ann))
    expect newest_load(ann).status is :canceled_by_farm
  })
}

test "a load is requested within the season, and collected on a day that has come" {
  play(() => {
    (farmer, ann) = (open_farm(100), owner_with("ann", 50))
    expect refusal(ann, requesting(ann, 5, "2027-02-28")) == "That day has already passed."
    expect refusal(ann, requesting(ann, 5, "2027-05-01")) == "That's after the season ends."
    for on in ["2027-03-01", "2027-04-30"] { _ = ann.send(requesting(ann, 5, on)) }

    tomorrow = Pickup { day: day("2027-03-02"), bales: 5 }
    early = Server.loads.collect(Seen.of(newest_load(ann)), tomorrow)
    expect refusal(farmer, early) == "That day hasn't come yet."
    expect refusal(farmer, recording(ann, 5, "2026-08-31")) == "That's more than 6 months ago."
    farmer.send(recording(ann, 5, "2026-09-01"))
  })
}

test "a load that's waiting when the season ends is settled before the next one opens" {
  play(() => {
    (farmer, ann) = (open_farm(100, "2027-03-01"), owner_with("ann", 50))
    _ = ann.send(requesting(ann, 5, "2027-03-01"))
    wait(24h)
    expect refusal(ann, requesting(ann, 5)) == "The season has ended."
    next = opening("2028-04-30", bales: 80)
    expect refusal(farmer, next).starts_with("Some loads are still waiting.")

    farmer.send(collecting(ann))
    undo_it = undoing(ann)
    farmer.send(next)
    expect refusal(farmer, undo_it) == "That load isn't in this season's book."
    expect statement_of(ann).loads.is_empty() and farmer.send(Server.barn.summary()).in_barn == 80
  })
}

test "an owner requests up to 1,000 loads a season, and the farm can add more for them" {
  set_time_limit(5m)
  play(() => {
    (farmer, ann, bo) = (open_farm(1_020), owner_with("ann", 1_010), owner_with("bo", 10))
    one_more = requesting(ann, 1)
    for _ in 0..999 { _ = ann.send(one_more) }
    racers = List.filled_by(3, _ => ann.new_call(one_more))
    expect tasks.map_index(3, i => racers[i].send().status()).sorted() == [200, 400, 400]

    _ = farmer.send(one_more)
    ann.send(canceling(ann))
    expect refusal(ann, one_more)
      == "You've reached this season's limit of 1,000 loads. Ask the farm to add it for you."
    _ = bo.send(requesting(bo, 1))
  })
}

// ## Through the page

// How the farm is shown those who have handled a load.
const hal_shown = "hal (hal@example.com)"
const farmer_shown = "Farmer (farmer@example.com)"

fn fill_in_request(tab: BrowserTab, bales: Str, on: Str) {
  tab.click("Request a load")
  tab.type("Bales", bales)
  tab.type("Pickup day", on)
}

test "an owner requests loads, is told when one is too big, and cancels one" with test_tabs {
  play(() => {
    (farmer, ann) = (open_farm(100), owner_with("ann", 50))
    farmer.send(recording(ann, 8, "2027-02-20"))
    tab = ann.open_tab("/")
    fill_in_request(tab, "45", "2027-03-13")
    tab.type("Note", "Blue trailer")
    tab.click("Request")
    expect tab.is_visible("That's 3 bales more than the reservation has left.")
    tab.type("Bales", "15")
    tab.click("Request")

    tab.click("Request a load")
    expect tab.value("Bales") == "15"
    tab.type("Pickup day", "2027-03-01")
    tab.click("Request")
    expect tab.texts(css(".stats dd")) == ["50", "8", "30", "12"]
    expect tab.texts(css("#loads li")) == [
      "Mon Mar 1 15 bales Today Cancel",
      "Sat Mar 13 15 bales Waiting Blue trailer Cancel",
      "Sat Feb 20 8 bales Collected Marked by Farmer",
    ]

    tab.click("Request a load")
    expect tab.value("Bales") == "12"
    tab.press("escape")

    tab.click(in_row("Mar 13", "Cancel"))
    tab.click("Cancel the load")
    expect tab.texts(css(".stats dd")) == ["50", "8", "15", "27"]
    expect tab.texts(css("#loads .badge")) == ["Today", "Canceled", "Collected"]
    expect tab.attribute(css(".bar"), "viewBox") == "0 0 50 1"
    expect tab.attribute(css(".bar .reserved"), "x") == "23"
    expect tab.attribute(css(".bar .reserved"), "width") == "27"
  })
}

test "a load is requested once whatever the network does, and survives a restart" with test_tabs {
  play(() => {
    (_, ann) = (open_farm(100), owner_with("ann", 50))
    tab = ann.open_tab("/")
    fill_in_request(tab, "20", "2027-03-06")
    tab.set_network(each(:lost_request(1), :lost_reply(1), :repeat(5s)))
    tab.click("Request")
    wait(45s)
    expect tab.count(css("dialog")) == 0
    kill()
    start([])
    expect totals(ann) == (0, 20, 30)
  })
}

test "a farmhand records a pickup on an owner's screen, but can't release there" with test_tabs {
  play(() => {
    (_, ann) = (open_farm(100), owner_with("ann", 50))
    tab = invited("hal", :farmhand).0.open_tab("/people")
    tab.click("ann")
    expect tab.is_visible("ann's hay") and not tab.is_visible("Release some")
    tab.click("Record a pickup")
    tab.type("Bales", "12")
    tab.click("Record")
    expect tab.texts(css("#loads li"))
      == ["Mon Mar 1 12 bales Collected Marked by {hal_shown} Undo"]
    expect totals(ann) == (12, 0, 38)
  })
}

test "the form for an overdue load has no day, whatever was left in the menu's" with test_tabs {
  play(() => {
    hal = expecting_ann().hal
    wait(24h * 4)
    tab = hal.open_tab("/pickups")
    tab.click("More")
    tab.click("Different count or day…")
    expect tab.value("Collected on") == "2027-03-05"
    tab.type("Collected on", "2027-03-02")
    if each(false, true) { tab.click("Cancel") } else { tab.press("escape") }

    tab.click("Mark collected")
    expect tab.value("Collected on") == ""
  })
}

test "a day or a count that's refused is explained at its field" with test_tabs {
  play(() => {
    hal = expecting_ann().hal
    wait(24h * 4)
    tab = hal.open_tab("/pickups")
    tab.click("Mark collected")
    for (bales, on, field, reason) in [
      ("20", "06", "Collected on", "That day hasn't come yet."),
      ("101", "04", "Bales", "That's 1 bale more than the reservation has left."),
    ] {
      tab.type("Bales", bales)
      tab.type("Collected on", "2027-03-{on}")
      tab.click("Save")
      expect tab.texts(css("dialog .field-error")) == [reason]
      expect tab.attribute(field, "aria-invalid") == "true"
    }
  })
}

test "while a press is unanswered, the form doesn't send the load again" with test_tabs {
  play(() => {
    Farm { hal, ann, .. } = expecting_ann()
    tab = hal.open_tab("/owners/{id_of(ann)}")
    tab.set_network(:offline)
    tab.click("Mark collected")
    tab.click("More")
    tab.click("Different count or day…")
    tab.type("Bales", "5")
    tab.click("Save")
    tab.set_network(:ok)
    wait(30s)
    expect totals(ann) == (20, 0, 80) and tab.count(css("dialog")) == 0
    expect not tab.screen().contains("already been collected")
  })
}

// ## The day of a pickup

test "a press on a page that's days behind saves the farm's day" with test_tabs {
  set_time_limit(5m)
  play(() => {
    Farm { farmer, ann, .. } = expecting_ann()
    tab = farmer.open_tab("/pickups")
    tab.hide()
    tab.set_network(:offline)
    wait(24h * 2)
    _ = ann.send(saving(ann, plan_of("03-03", 2, 7)))
    wait(24h)
    tab.show()
    expect tab.is_visible("Monday, March 1, 2027")
    tab.click("Mark collected")
    wait(3s)
    tab.set_network(:ok)
    wait(30s)

    expect rows_of(farmer.get("/loads.csv"))[1..] == ["2027-03-04,ann,20,,ann@example.com"]
    expect ann.open_tab("/").texts(css("#forecast h2, #at-home p"))
      == ["43 bales to spare", "21 bales at home today", "Next load needed by Mar 25"]
  })
}

type Entry = one_press | other_day | record
type Signal = good | asleep | offline | slow | reply_lost
type DaysAgo = Int where 0 <= it <= 3

// The farm is in Denver, and its page is opened a minute before midnight on March 1. That's already
// March 2 in UTC, and on the device.
test "a pickup has the day that was entered, or else the farm's day on which it was saved" (
  days_ago: DaysAgo,
  is_due: Bool,
  is_on_pickups: Bool,
) with test_tabs {
  set_time_limit(10m)
  entry = each(Entry.one_press, :other_day, :record)
  signal = each(Signal.good, :asleep, :offline, :slow, :reply_lost)
  play(() => {
    farmer = signed_in("farmer")
    farmer.send(opening("2027-04-30", "America/Denver"))
    ann = owner_with("ann", 50)
    _ = ann.send(requesting(ann, 20, if is_due { "2027-03-01" } else { "2027-03-04" }))
    wait((time.parse("2027-03-02T06:59:00Z") else never) - Clock.now())
    is_listed = is_on_pickups and entry is not :record
    tab = farmer.open_tab(if is_listed { "/pickups" } else { "/owners/{id_of(ann)}" })

    // Only a slow request, and one with no signal, reach the server after midnight.
    match signal {
      :good => {}
      :asleep => {
        tab.hide()
        tab.set_network(:offline)
        wait(2m)
        tab.show()
      }
      :offline | :slow | :reply_lost => {
        wait(58s)
        tab.set_network(match signal {
          :offline => :offline
          :slow => :late_request(5s)
          else => :lost_reply(3)
        })
      }
    }

    entered = day("2027-03-01").plus_days(-days_ago) else never
    enter_pickup(tab, entry, entered)
    wait(6s)
    tab.set_network(:ok)
    wait(30s)

    saved_on = day(if signal is :good | :reply_lost { "2027-03-01" } else { "2027-03-02" })
    pickups = statement_of(ann).loads.filter(load => load.status is :collected(_))
    expect pickups.map(load => load.day) == [if entry is :one_press { saved_on } else { entered }]
  })
}

fn enter_pickup(tab: BrowserTab, entry: Entry, on: Date) {
  match entry {
    :one_press => tab.click("Mark collected")
    :other_day => {
      tab.click("More")
      tab.click("Different count or day…")
      tab.type("Collected on", "{on}")
      tab.click("Save")
    }
    :record => {
      tab.click("Record a pickup")
      tab.type("Collected on", "{on}")
      tab.click("Record")
    }
  }
}

// ## What the book remembers of a pickup

test "a farmhand who undoes and cancels their own pickup leaves a record of it" with test_tabs {
  play(() => {
    (farmer, (hal, hal_id)) = (open_farm(1_000), invited("hal", :farmhand))
    hal.send(reserving(hal, 50))
    hal.send(recording(hal, 30, "2027-02-27"))
    tab = hal.open_tab("/owners/{hal_id}")
    expect tab.texts(css("#loads li"))
      == ["Sat Feb 27 30 bales Collected Marked by {hal_shown} Undo"]
    tab.close()
    hal.send(undoing(hal))
    hal.send(canceling(hal))
    if each(false, true) {
      kill()
      start([])
    }

    record =
      "On Mar 1, {hal_shown} undid a pickup of 30 bales on Feb 27, which {hal_shown} had marked."
    expect hal.open_tab("/owners/{hal_id}").texts(css("#loads li"))
      == ["Sat Feb 27 30 bales Canceled {record}"]
    expect farmer.open_tab("/pickups").texts(css("#undone li"))
      == ["Load for hal hal@example.com {record}"]
    expect farmer.get("/loads.csv").body.lines().size == 1
    expect farmer.send(Server.barn.summary()).in_barn == 1_000
  })
}

test "a load keeps each of its undos, which only its owner and the farm see" with test_tabs {
  play(() => {
    (farmer, (hal, _)) = (open_farm(1_000), invited("hal", :farmhand))
    (ann, bo) = (owner_with("ann", 40), owner_with("bo", 10))
    _ = ann.send(requesting(ann, 20))
    hal.send(collecting(ann, bales: 18))
    stale_undo = undoing(ann)
    farmer.send(stale_undo)
    expect refusal(hal, stale_undo) == "That load isn't marked collected."
    farmer.send(collecting(ann, bales: 20))
    hal.send(undoing(ann))
    hal.send(collecting(ann, bales: 19))
    expect farmer.send(stale_undo) fails e and e.code == "changed_elsewhere"

    hals = "On Mar 1, hal undid a pickup of 20 bales on Mar 1, which Farmer had marked."
    farmers = "On Mar 1, Farmer undid a pickup of 18 bales on Mar 1, which hal had marked."
    (anns_tab, bos_tab) = (ann.open_tab("/"), bo.open_tab("/"))
    expect anns_tab.texts(css("#loads li"))
      == ["Mon Mar 1 19 bales Collected 20 bales requested Marked by hal {hals} {farmers}"]
    expect farmer.open_tab("/pickups").texts(css("#undone li")) == [
      "Load for ann ann@example.com On Mar 1, {hal_shown} undid a pickup of 20 bales on Mar 1, which {farmer_shown} had marked.",
      "Load for ann ann@example.com On Mar 1, {farmer_shown} undid a pickup of 18 bales on Mar 1, which {hal_shown} had marked.",
    ]
    expect rows_of(farmer.get("/loads.csv"))[1..] == ["2027-03-01,ann,19,,ann@example.com"]
    expect bos_tab.is_visible("No loads have been requested yet.")
    expect not bos_tab.screen().contains("undid")
  })
}

test "of three people who undo one pickup at once, just one does, and the record names them" {
  play(() => {
    (farmer, ann) = (open_farm(100), owner_with("ann", 40))
    farmer.send(recording(ann, 20, "2027-03-01"))
    names = ["hal", "ida", "jo"]
    racers = names.map(name => invited(name, :farmhand).0.new_call(undoing(ann)))
    statuses = simulate(only: [], () => tasks.map_index(3, i => racers[i].send().status()))
    expect statuses.sorted() == [200, 400, 400]
    expect farmer.send(Server.order_book.pickups()).undone.map(it => it.undo.author.name)
      == [names[statuses.find(200) else never]]
  })
}

test "a load can be undone from a screen that has its marker's old name" {
  play(() => {
    (farmer, ann) = (open_farm(100), owner_with("ann", 40))
    farmer.send(recording(ann, 20, "2027-03-01"))
    undo_it = undoing(ann)
    rename(farmer, "Fay")
    farmer.send(undo_it)
  })
}

test "a pickup that was marked before the book kept who did names nobody, and can be undone" {
  pickup = Pickup { day: day("2027-02-27"), bales: 30 }
  var db = older_book([("old", "2027-02-27")])
  var tx = saved_state.fake_tx("hal", Clock.now(), Role.farmhand.rank())
  (hal, addresses) = (access.writer(tx), access.no_addresses())
  ticket = tickets(db, hal, "ann")[0]
  expect trail(db, hal, addresses, ticket) == Trail { marked_by: none }
  undo(edit db, edit tx, Seen.of(ticket))
  [undone] = trail(db, hal, addresses, ticket).undos else panic("there should be one undo")
  expect (undone.author.name, undone.pickup) == ("hal", pickup) and undone.marked_by is none
}
