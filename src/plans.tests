import calls { ExportCall }
import tasks
import server/scenarios { TestClient, kill, start, wait }
import ./account { joined }
import ./loads { id_of, recording, requesting }
import ./main { play }
import ./people { invited }
import ./records { Rate, RateChange, Terms }
import ./reservations { owner_with, releasing, reserving, statement_of }
import ./seasons { day, open_farm, overview, refusal }
import ./barn

with scenarios

// The days are in 2027.
pub fn plan_of(counted_on: Str, at_home: Int, rate: Rate, changes: [(Str, Rate)] = []) -> Plan {
  rows = List.filled_by(changes.size, i => {
    RateChange { id: u32(i), day: day("2027-{changes[i].0}"), rate: changes[i].1 }
  })

  Plan { counted_on: day("2027-{counted_on}"), at_home, rate, changes: rows }
}

// These make the call that the owner's screen would, as it is now. Anyone can then try to send it.
pub fn saving(owner: TestClient, plan: Plan) -> ExportCall<Plan?> {
  shown = statement_of(owner).planning
  Server.plans.save(Seen.of(shown.version), Edit.of(shown.plan, some(copy plan)))
}

pub fn removing(owner: TestClient) -> ExportCall<()> {
  Server.plans.remove(Seen.of(statement_of(owner).planning.version))
}

// Returns an owner who has this many bales at home today, and feeds 7 a week.
pub fn planner(name: Str, reserved: Int, at_home: Int) -> TestClient {
  owner = owner_with(name, reserved)
  _ = owner.send(saving(owner, plan_of("03-01", at_home, 7)))
  owner
}

pub fn end_season_on(farmer: TestClient, last_day: Str) {
  season = overview(farmer)
  moved = Edit.of(season.terms, Terms { ..season.terms, ends_on: day(last_day) })
  _ = farmer.send(Server.seasons.set_terms(season.number, moved))
}

fn plan_for(owner: TestClient) -> Plan? { statement_of(owner).planning.plan }

test "a plan with a wrong day is refused, and leaves the saved one as it was" {
  play(() => {
    _ = open_farm(1_000)
    ann = planner("ann", 50, 10)
    (before, plan) = (statement_of(ann), plan_of("03-01", 5, 7))
    twins = plan_of("03-01", 5, 7, [("03-02", 1), ("03-03", 2)]).changes
    for (wrong, reason) in [
      (plan_of("03-02", 5, 7), "That day hasn't come yet."),
      (Plan { ..plan, counted_on: day("2026-08-01") }, "That's more than 6 months ago."),
      (Plan { ..plan, counted_on: day("2026-08-31") }, "That's more than 6 months ago."),
      (plan_of("03-01", 5, 7, [("03-01", 1)]), "A change has to come after the count's day."),
      (plan_of("03-01", 5, 7, [("02-28", 1)]), "A change has to come after the count's day."),
      (
        plan_of("03-01", 5, 7, [("03-09", 1), ("03-05", 2), ("03-09", 1)]),
        "There's already a change on that day.",
      ),
      (
        Plan { ..plan, changes: twins.map(it => RateChange { ..it, id: 1 }) },
        "Two changes have the same id.",
      ),
    ] {
      expect refusal(ann, saving(ann, wrong)) == reason
      expect statement_of(ann) == before
    }

    changes =
      List.filled_by(12, i => RateChange { id: u32(i), day: day("{9999 - i}-12-31"), rate: 0 })

    largest = Plan { counted_on: day("2026-09-01"), at_home: 1_000_000, rate: 999.9, changes }
    expect ann.send(saving(ann, largest)) == largest and plan_for(ann) == largest
  })
}

test "only someone who has reserved this season has a plan, even if they've released it all" {
  play(() => {
    (farmer, ann, plan) = (open_farm(1_000), joined("ann"), plan_of("03-01", 5, 7))
    for sender in [copy ann, copy farmer] {
      expect refusal(sender, saving(ann, plan))
        == "Only someone who has reserved hay this season can have a plan."
    }

    ann.send(reserving(ann, 50))
    ann.send(releasing(ann, 50))
    expect refusal(ann, removing(ann)) == "There's no plan to remove."
    _ = ann.send(saving(ann, plan))
    expect plan_for(ann) == plan
  })
}

test "the farmer saves a plan, a farmhand only sees it, and another owner learns nothing" {
  play(() => {
    (farmer, ann, bo) = (open_farm(1_000), owner_with("ann", 50), owner_with("bo", 50))
    (hal, plan) = (invited("hal", :farmhand).0, plan_of("02-20", 5, 7, [("03-15", 3.5)]))
    for has_one in [false, true] {
      if has_one { _ = farmer.send(saving(ann, plan)) }
      expect refusal(bo, Server.reservations.statement(id_of(ann))) == "Only the farm can see that."
      for other in [copy bo, copy hal] {
        reason = "Only its owner or the farmer can change a plan."
        expect refusal(other, saving(ann, plan_of("03-01", 1, 1))) == reason
        expect refusal(other, removing(ann)) == reason
      }
    }

    wait(24h)
    kill()
    start([])
    (own, hals) =
      (statement_of(ann).planning, hal.send(Server.reservations.statement(id_of(ann))).planning)
    expect own.plan == plan and own.may_change and hals.plan == plan and not hals.may_change
    expect own.last_saved
      == Signature { author: Contact { name: "Farmer", email: none }, day: day("2027-03-01") }

    farmer.send(removing(ann))
    expect plan_for(ann) is none

    // A farmhand's own horses are their own business.
    hal.send(reserving(hal, 5))
    _ = hal.send(saving(hal, plan))
  })
}

test "a stale screen can't save or remove a plan, even if it has been changed back" {
  play(() => {
    (farmer, ann) = (open_farm(1_000), planner("ann", 50, 10))
    (stale_save, stale_removal) = (saving(ann, plan_of("03-01", 10, 14)), removing(ann))
    for count in [20, 10] {
      _ = ann.send(saving(ann, plan_of("03-01", count, 7)))
      expect farmer.send(stale_save) fails e and e.code == "changed_elsewhere"
      expect farmer.send(stale_removal) fails e and e.code == "changed_elsewhere"
      expect plan_for(ann) == plan_of("03-01", count, 7)
    }
  })
}

test "of several who save a plan at once, one wins and is named" {
  play(() => {
    (farmer, ann, (flo, _)) = (open_farm(1_000), owner_with("ann", 50), invited("flo", :farmer))
    savers = [ann, farmer, flo]
    saves = List.filled_by(3, i => savers[i].new_call(saving(savers[0], plan_of("03-01", i, 7))))
    replies = simulate(only: [], () => tasks.map_index(saves.size, i => saves[i].send()))
    expect replies.map(reply => reply.status()).sorted() == [200, 400, 400]
    expect replies.count(reply => reply.body.contains("changed_elsewhere")) == 2

    winner = replies.find_where(reply => reply.status() == 200) else never
    shown = statement_of(savers[0]).planning
    expect shown.plan?.at_home == winner
    expect shown.last_saved?.author.name == ["ann", "Farmer", "flo"][winner]
  })
}

test "a plan is frozen when the season ends, and the next season starts with none" {
  play(() => {
    (farmer, gus) = (open_farm(1_000, "2027-03-01"), planner("gus", 50, 0))
    wait(24h)
    (late_save, late_removal) = (saving(gus, plan_of("03-02", 9, 7)), removing(gus))
    for sender in [copy gus, copy farmer] {
      expect refusal(sender, late_save) == "The season has ended."
      expect refusal(sender, late_removal) == "The season has ended."
    }

    expect plan_for(gus) == plan_of("03-01", 0, 7)
    farmer.send(Server.seasons.open("UTC", 1_000, Terms { ends_on: day("2027-04-30"), notice: "" }))
    gus.send(reserving(gus, 50))
    expect gus.send(late_save) fails e and e.code == "changed_elsewhere"
    expect plan_for(gus) is none
  })
}

test "saving or removing a plan changes no reservation, load, barn count or download" {
  play(() => {
    (farmer, ann) = (open_farm(1_000), owner_with("ann", 130))
    farmer.send(recording(ann, 40, "2027-02-06"))
    _ = ann.send(requesting(ann, 5))
    (before, barn) = (statement_of(ann), farmer.send(Server.barn.summary()))
    sheet = farmer.get("/loads.csv").body
    for is_saving in [true, false] {
      if is_saving {
        _ = ann.send(saving(ann, plan_of("02-06", 0, 7)))
      } else {
        ann.send(removing(ann))
      }

      after = statement_of(ann)
      expect (after.holding, after.history, after.loads)
        == (before.holding, before.history, before.loads)
      expect farmer.send(Server.barn.summary()) == barn and farmer.get("/loads.csv").body == sheet
    }
  })
}
