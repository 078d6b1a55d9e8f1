import tasks
import test_tabs { BrowserTab, css }
import server/scenarios { TestClient, kill, start, wait }
import ./account { joined }
import ./barn
import ./farms { planner }
import ./helpers {
  day, id_of, open_farm, opening, owner_with, plan_of, recording, refusal, releasing, removing,
  requesting, reserving, saving, statement_of,
}
import ./main { play }
import ./people { invited }
import ./records { RateChange }
import ./reservations

with scenarios

fn plan_for(owner: TestClient) -> Plan? { statement_of(owner).planning.plan }

const too_early: Str = "A change has to come after the count's day. If you feed this now, enter it under Bales fed a week, and remove the change."

test "a plan with a wrong day is refused, and leaves the saved one as it was" {
  play(() => {
    _ = open_farm(1_000)
    ann = planner("ann", 50, 10)
    (before, plan) = (statement_of(ann), plan_of("03-01", 5, 7))
    twins = plan_of("03-01", 5, 7, [("03-02", 1), ("03-03", 2)]).changes
    for (wrong, reason) in [
      (plan_of("03-02", 5, 7), "That day hasn't come yet."),
      (Plan { ..plan, counted_on: day("2026-08-01") }, "That's more than 6 months ago."),
      (Plan { ..plan, counted_on: day("2026-08-31") }, "That's more than 6 months ago."),
      (plan_of("03-01", 5, 7, [("03-01", 1)]), too_early),
      (plan_of("03-01", 5, 7, [("02-28", 1)]), too_early),
      (
        plan_of("03-01", 5, 7, [("03-09", 1), ("03-05", 2), ("03-09", 1)]),
        "There's already a change on that day.",
      ),
      (
        Plan { ..plan, changes: twins.map(it => RateChange { ..it, id: 1 }) },
        "Two changes have the same id.",
      ),
    ] {
      expect refusal(ann, saving(ann, wrong)) == reason
      expect statement_of(ann) == before
    }

    changes =
      List.filled_by(12, i => RateChange { id: u32(i), day: day("{9999 - i}-12-31"), rate: 0 })

    largest = Plan { counted_on: day("2026-09-01"), at_home: 1_000_000, rate: 999.9, changes }
    expect ann.send(saving(ann, largest)) == largest and plan_for(ann) == largest
  })
}

test "only someone who has reserved this season has a plan, even if they've released it all" {
  play(() => {
    (farmer, ann, plan) = (open_farm(1_000), joined("ann"), plan_of("03-01", 5, 7))
    for sender in [copy ann, copy farmer] {
      expect refusal(sender, saving(ann, plan))
        == "Only someone who has reserved hay this season can have a plan."
    }

    ann.send(reserving(ann, 50))
    ann.send(releasing(ann, 50))
    expect refusal(ann, removing(ann)) == "There's no plan to remove."
    _ = ann.send(saving(ann, plan))
    expect plan_for(ann) == plan
  })
}

test "the farmer saves a plan, a farmhand only sees it, and another owner learns nothing" {
  play(() => {
    (farmer, ann, bo) = (open_farm(1_000), owner_with("ann", 50), owner_with("bo", 50))
    (hal, plan) = (invited("hal", :farmhand).0, plan_of("02-20", 5, 7, [("03-15", 3.5)]))
    for has_one in [false, true] {
      if has_one { _ = farmer.send(saving(ann, plan)) }
      expect refusal(bo, Server.reservations.statement(id_of(ann))) == "Only the farm can see that."
      for other in [copy bo, copy hal] {
        reason = "Only its owner or the farmer can change a plan."
        expect refusal(other, saving(ann, plan_of("03-01", 1, 1))) == reason
        expect refusal(other, removing(ann)) == reason
      }
    }

    wait(24h)
    kill()
    start([])
    (own, hals) =
      (statement_of(ann).planning, hal.send(Server.reservations.statement(id_of(ann))).planning)
    expect own.plan == plan and own.may_change and hals.plan == plan and not hals.may_change
    expect own.last_saved
      == Signature { author: Contact { name: "Farmer", email: none }, day: day("2027-03-01") }

    farmer.send(removing(ann))
    expect plan_for(ann) is none

    // A farmhand's own horses are their own business.
    hal.send(reserving(hal, 5))
    _ = hal.send(saving(hal, plan))
  })
}

test "a stale screen can't save or remove a plan, even if it has been changed back" {
  play(() => {
    (farmer, ann) = (open_farm(1_000), planner("ann", 50, 10))
    (stale_save, stale_removal) = (saving(ann, plan_of("03-01", 10, 14)), removing(ann))
    for count in [20, 10] {
      _ = ann.send(saving(ann, plan_of("03-01", count, 7)))
      expect farmer.send(stale_save) fails e and e.code == "changed_elsewhere"
      expect farmer.send(stale_removal) fails e and e.code == "changed_elsewhere"
      expect plan_for(ann) == plan_of("03-01", count, 7)
    }
  })
}

test "of several who save a plan at once, one wins and is named" {
  play(() => {
    (farmer, ann, (flo, _)) = (open_farm(1_000), owner_with("ann", 50), invited("flo", :farmer))
    savers = [ann, farmer, flo]
    saves = List.filled_by(3, i => savers[i].new_call(saving(savers[0], plan_of("03-01", i, 7))))
    replies = simulate(only: [], () => tasks.map_index(saves.size, i => saves[i].send()))
    expect replies.map(reply => reply.status()).sorted() == [200, 400, 400]
    expect replies.count(reply => reply.body.contains("changed_elsewhere")) == 2

    winner = replies.find_where(reply => reply.status() == 200) else never
    shown = statement_of(savers[0]).planning
    expect shown.plan?.at_home == winner
    expect shown.last_saved?.author.name == ["ann", "Farmer", "flo"][winner]
  })
}

test "a plan is frozen when the season ends, and the next season starts with none" {
  play(() => {
    (farmer, gus) = (open_farm(1_000, "2027-03-01"), planner("gus", 50, 0))
    wait(24h)
    (late_save, late_removal) = (saving(gus, plan_of("03-02", 9, 7)), removing(gus))
    for sender in [copy gus, copy farmer] {
      expect refusal(sender, late_save) == "The season has ended."
      expect refusal(sender, late_removal) == "The season has ended."
    }

    expect plan_for(gus) == plan_of("03-01", 0, 7)
    farmer.send(opening("2027-04-30", bales: 1_000))
    gus.send(reserving(gus, 50))
    expect gus.send(late_save) fails e and e.code == "changed_elsewhere"
    expect plan_for(gus) is none
  })
}

test "saving or removing a plan changes no reservation, load, barn count or download" {
  play(() => {
    (farmer, ann) = (open_farm(1_000), owner_with("ann", 130))
    farmer.send(recording(ann, 40, "2027-02-06"))
    _ = ann.send(requesting(ann, 5))
    (before, barn) = (statement_of(ann), farmer.send(Server.barn.summary()))
    sheet = farmer.get("/loads.csv").body
    for is_saving in [true, false] {
      if is_saving {
        _ = ann.send(saving(ann, plan_of("02-06", 0, 7)))
      } else {
        ann.send(removing(ann))
      }

      after = statement_of(ann)
      expect (after.holding, after.history, after.loads)
        == (before.holding, before.history, before.loads)
      expect farmer.send(Server.barn.summary()) == barn and farmer.get("/loads.csv").body == sheet
    }
  })
}

// ## Through the page

fn add_change(tab: BrowserTab, from: Str, rate: Str) {
  tab.click("Add a change")
  number = tab.count(css(".rate-change"))
  tab.type("From, in change {number}", from)
  tab.type("Bales a week, in change {number}", rate)
}

test "an owner makes a plan, changes it and removes it" with test_tabs {
  play(() => {
    _ = open_farm(1_000)
    bo = owner_with("bo", 100)
    var tab = bo.open_tab("/")
    tab.click("Make a plan")
    expect tab.value("Counted on") == "2027-03-01"
    tab.type("Bales at home", "10")
    tab.type("Bales fed a week", "7")
    add_change(tab, "2027-04-16", "3.5")
    add_change(tab, "2027-05-01", "0")
    add_change(tab, "2027-03-15", "17.5")
    tab.click("Save")
    expect tab.texts(css("#plan li")) == [
      "At home on Mar 1 10 bales",
      "From Mar 1 7 bales a week",
      "From Mar 15 17.5 bales a week",
      "From Apr 16 3.5 bales a week",
      "From May 1, 2027 After the season's end 0 bales a week",
    ]

    tab.close()
    wait(24h)
    tab = bo.open_tab("/")
    tab.click("Change the plan")
    tab.click("Remove change 1")
    tab.click("Save")
    expect tab.count(css("#plan li")) == 4 and not tab.has_text(css("#plan"), "Apr 16")
    expect tab.is_visible("Saved by bo on Mar 2.")

    tab.click("Remove")
    tab.click("Remove the plan")
    expect tab.is_visible("There's no plan.") and tab.texts(css("#plan button")) == ["Make a plan"]
  })
}

test "the form says why a figure is refused, and the saved plan stays" with test_tabs {
  play(() => {
    _ = open_farm(1_000)
    ann = planner("ann", 50, 10)
    (before, tab) = (statement_of(ann), ann.open_tab("/"))
    for (label, typed, reason) in [
      ("Counted on", "2027-03-02", "That day hasn't come yet."),
      ("Counted on", "2026-08-01", "That's more than 6 months ago."),
      ("Bales at home", "-1", "Enter a whole number of bales from 0 to 1,000,000."),
      ("Bales at home", "1000001", "Enter a whole number of bales from 0 to 1,000,000."),
      ("Bales at home", "2.5", "Enter a whole number."),
      ("Bales fed a week", "1000", "Enter a number from 0 to 999.9, to one decimal place."),
      ("Bales fed a week", "-0.1", "Enter a number from 0 to 999.9, to one decimal place."),
      (
        "Bales fed a week",
        "7.25",
        "Enter a plain number such as 1.5, with at most 1 decimal place.",
      ),
    ] {
      tab.click("Change the plan")
      tab.type(label, typed)
      tab.click("Save")
      expect tab.texts(css(".field-error")) == [reason] and statement_of(ann) == before
      tab.click("Cancel")
    }
  })
}

test "the form says why a change is refused, and the saved plan stays" with test_tabs {
  play(() => {
    _ = open_farm(1_000)
    ann = planner("ann", 50, 10)
    (before, tab) = (statement_of(ann), ann.open_tab("/"))
    thirteen = List.filled_by(13, i => Int(i) + 2)
    for (days, reason) in [
      ([1].list(), too_early),
      ([9, 9].list(), "There's already a change on that day."),
      (thirteen, "A plan can have at most 12 changes."),
    ] {
      tab.click("Change the plan")
      for date in days { add_change(tab, "2027-03-{date.zero_pad(2)}", "1") }
      tab.click("Save")
      expect tab.has_text(css("dialog"), reason) and statement_of(ann) == before
      tab.click("Cancel")
    }
  })
}

test "an owner who counts again is told how to keep the rate of a change that has begun"
    with test_tabs {
  play(() => {
    _ = open_farm(1_000)
    bo = owner_with("bo", 100)
    _ = bo.send(saving(bo, plan_of("02-01", 40, 3.5, [("03-20", 14), ("02-15", 7)])))
    tab = bo.open_tab("/")
    tab.click("Change the plan")
    tab.type("Counted on", "2027-03-01")
    tab.click("Save")
    expect tab.value("From, in change 2") == "2027-02-15"
    expect tab.texts(css(".rate-change + .rate-change .field-error")) == [too_early]
    expect tab.count(css(".field-error")) == 1

    tab.type("Bales fed a week", "7")
    tab.click("Remove change 2")
    tab.click("Save")
    expect plan_for(bo) == plan_of("03-01", 40, 7, [("03-20", 14)])
  })
}

test "an owner sees that the farmer saved their plan, and a farmhand can only look" with test_tabs {
  play(() => {
    (farmer, ann, (hal, _)) = (open_farm(1_000), owner_with("ann", 50), invited("hal", :farmhand))
    _ = farmer.send(saving(ann, plan_of("02-20", 5, 7)))
    tab = ann.open_tab("/")
    expect tab.is_visible("Saved by Farmer on Mar 1.")
    expect not tab.received_text().contains("farmer@example.com")

    hals = hal.open_tab("/owners/{id_of(ann)}")
    expect hals.texts(css("#plan li"))
      == ["At home on Feb 20 5 bales", "From Feb 20 7 bales a week"]
    expect hals.is_visible("Saved by Farmer (farmer@example.com) on Mar 1.")
    expect hals.count(css("#plan button")) == 0
  })
}

test "the farmer's open form is refused once its owner saves, and then keeps her count"
    with test_tabs {
  play(() => {
    (farmer, ann) = (open_farm(1_000), planner("ann", 50, 10))
    (tab, anns) = (farmer.open_tab("/owners/{id_of(ann)}"), ann.open_tab("/"))
    for each_tab in [copy tab, copy anns] { each_tab.click("Change the plan") }
    types_first = each(false, true)
    if types_first { tab.type("Bales fed a week", "14") }
    if each(false, true) { tab.set_network(:late_request(2s)) }
    anns.type("Bales at home", "20")
    anns.click("Save")
    wait(each(0s, 5s))

    if not types_first { tab.type("Bales fed a week", "14") }
    tab.click("Save")
    wait(10s)
    expect tab.has_text(css("dialog"), "this has changed since you")
    expect plan_for(ann) == plan_of("03-01", 20, 7)

    tab.click("Save")
    wait(10s)
    expect plan_for(ann) == plan_of("03-01", 20, 14)
  })
}
