import calls { Seen }
import tasks
import test_tabs { BrowserTab, css }
import server/saved_state
import server/scenarios { TestClient, kill, start, wait }
import ./barn
import ./farms { Farm, expecting_ann, midwinter, older_book }
import ./helpers {
  barn_figures, canceling, day, open_farm, opening, overview, owner_with, recording, recounting,
  refusal, requesting, reserving, statement_of, undoing,
}
import ./loads
import ./main { play }
import ./records { Pickup, StockEntry }
import ./roles { Role }

fn warning_about(recounted_on: Str) -> Text {
  "A pickup has changed since the recount of {recounted_on}, which may already have allowed for it. Count the barn again."
}

fn warnings(tab: BrowserTab) -> List<Text> { tab.texts(css("main .warning")) }

fn expect_warnings(staff: TestClient, expected: [Text]) {
  for address in ["/barn", "/pickups"] { expect warnings(staff.open_tab(address)) == expected }
}

test "undoing a pickup that a recount allowed for warns the farm until the next recount"
    with scenarios, test_tabs {
  play(() => {
    Farm { farmer, hal, ann, .. } = expecting_ann()
    hal.open_tab("/pickups").click("Mark collected")
    farmer.send(recounting(farmer, 1_000))
    expect_warnings(farmer, [])
    hal.send(undoing(ann))
    if each(false, true) {
      kill()
      start([])
    }

    expect barn_figures(farmer).0 == 1_020
    for staff in [copy farmer, copy hal] { expect_warnings(staff, [warning_about("Mar 1")]) }
    for address in ["/", "/barn", "/pickups"] {
      expect not ann.open_tab(address).screen().contains("recount")
    }

    farmer.send(recounting(farmer, 1_000))
    expect_warnings(hal, [])
  })
}

test "a pickup that's entered after a recount, and dated before it, warns the farm"
    with scenarios, test_tabs {
  (on, is_entered_first, in_barn, is_warned) =
    each(("02-27", false, 960, true), ("03-01", false, 960, false), ("02-27", true, 980, false))
  play(() => {
    Farm { farmer, hal, ann, .. } = expecting_ann()
    if is_entered_first { hal.send(recording(ann, 20, "2027-{on}")) }
    farmer.send(recounting(farmer, 980))
    if not is_entered_first { hal.send(recording(ann, 20, "2027-{on}")) }
    expect barn_figures(farmer).0 == in_barn
    expect warnings(hal.open_tab(each("/barn", "/pickups")))
      == (if is_warned { [warning_about("Mar 1")] } else { [] })
  })
}

test "only the farm may ask whether to warn about a recount" with scenarios {
  play(() => {
    ann = expecting_ann().ann
    expect refusal(ann, Server.barn.doubtful_recount()) == "Only the farm can see that."
  })
}

test "the warning outlasts all but a saved recount or a new season" with scenarios, test_tabs {
  play(() => {
    (farmer, ann) = (open_farm(1_000, "2027-03-01"), owner_with("ann", 100))
    farmer.send(recounting(farmer, 980))
    tab = farmer.open_tab("/pickups")
    farmer.send(recording(ann, 20, "2027-02-27"))
    wait(3s)
    expect warnings(tab) == [warning_about("Mar 1")]
    tab.close()

    farmer.send(undoing(ann))
    ann.send(canceling(ann))
    farmer.send(Server.barn.put_in(5, ""))
    expect refusal(farmer, recounting(farmer, 0)).starts_with("That's fewer than")
    wait(24h)
    expect farmer.send(Server.barn.doubtful_recount()) == day("2027-03-01")

    farmer.send(opening("2028-04-30", bales: 40))
    expect_warnings(farmer, [])
  })
}

test "a recount that races an undo and a late entry is either refused or warned about"
    with scenarios {
  play(() => {
    Farm { farmer, hal, ann, bo } = midwinter()
    racers = [
      farmer.new_call(recounting(farmer, 850)),
      hal.new_call(undoing(ann)),
      hal.new_call(recording(bo, 5, "2027-02-27")),
    ]

    statuses = simulate(only: [], () => tasks.map_index(3, i => racers[i].send().status()))
    expect statuses[1..] == [200, 200] and statuses[0] < 500
    expect (farmer.send(Server.barn.doubtful_recount()) is not none) == (statuses[0] == 200)
  })
}

test "an earlier build's pickup raises the warning if its load was entered after the recount" {
  (id, on, is_warned) = each(("3", "02-28", true), ("3", "03-01", false), ("1", "02-28", false))
  var db = older_book([(id, "2027-{on}")])
  today = day("2027-03-01")
  recount = StockEntry { season: 1, day: today, change: 0, note: "", author_id: "fay", counted: 0 }
  db.stock_log.insert((1, "2"), recount)
  hal = access.writer(saved_state.fake_tx("hal", Clock.now(), Role.farmhand.rank()))
  expect (find_doubtful_recount(db, hal) == today) == is_warned
}

type DaysAgo = Int where 0 <= it <= 2
type Pick = Int where 0 <= it <= 3
type Chore = mark(DaysAgo) | record(DaysAgo) | undo(Pick) | put_in | recount | sleep | next_season

// What the farmer would note on the barn door: the latest recount's day, and whether to trust it.
data Door { recounted_on: Date? = none, is_in_doubt: Bool = false }

fn Door.doubted(self) -> Date? {
  if @is_in_doubt { @recounted_on } else { none }
}

// Every season ends on the day that it opens. A chore that has no load to apply to does nothing.
fn do_chore(farmer: TestClient, ann: TestClient, chore: Chore, edit door: Door) {
  (today, loads) = (overview(farmer).today, statement_of(ann).loads)
  waiting = loads.filter(load => load.status is :waiting)
  match chore {
    :mark(days_ago) | :record(days_ago) => {
      pickup = Pickup { day: today.plus_days(-days_ago) else never, bales: 1 }
      if chore is :record(_) {
        farmer.send(recording(ann, 1, "{pickup.day}"))
      } else {
        farmer.send(Server.loads.collect(Seen.of(waiting.first() else return), pickup))
      }

      if door.recounted_on is some(counted) and pickup.day < counted { door.is_in_doubt = true }
    }
    :undo(pick) => {
      collected = loads.filter(load => load.status is :collected(_))
      if collected.is_empty() { return }
      load = collected[pick % collected.size]
      farmer.send(Server.loads.undo(Seen.of(load)))
      if door.recounted_on is some(counted) and load.day <= counted { door.is_in_doubt = true }
    }
    :put_in => farmer.send(Server.barn.put_in(1, "Recount"))
    :recount => {
      farmer.send(recounting(farmer, 1_000))
      door = Door { recounted_on: today }
    }
    :sleep => wait(24h)
    :next_season => {
      for load in waiting { ann.send(Server.loads.cancel(Seen.of(load))) }
      wait(24h)
      farmer.send(opening("{overview(farmer).today}", bales: 1_000))
      ann.send(reserving(ann, 100))
      door = Door {}
    }
  }
}

fn expect_true_warnings(chores: [Chore]) {
  play(() => {
    (farmer, _, ann) = (open_farm(1_000, "2027-03-01"), owner_with("bo", 1), owner_with("ann", 100))
    for _ in 0..3 { _ = ann.send(requesting(ann, 1, "2027-03-01")) }

    // These leave a pickup on the day before a recount, one on its day and one on the day after.
    first_chores: List<Chore> = [:record(1), :record(0), :recount, :sleep, :record(0)]
    var door = Door {}
    for chore in first_chores + chores {
      do_chore(farmer, ann, chore, edit door)
      expect farmer.send(Server.barn.doubtful_recount()) == door.doubted()
    }

    expect warnings(farmer.open_tab("/barn")) == match door.doubted() {
      some(counted) => [warning_about("Mar {counted.day}")]
      none => []
    }
  })
}

test "marking warns only before the recount's day, and undoing warns on it too"
    with scenarios, test_tabs {
  expect_true_warnings([each(Chore.mark(0), :mark(1), :mark(2), :undo(0), :undo(1), :undo(2))])
}

type Chores = List<Chore> where it.size <= 12

test "the farm is warned just while a recount may have allowed for a pickup that has changed" (
  chores: Chores,
) with scenarios, test_tabs {
  set_time_limit(10m)
  expect_true_warnings(chores)
}
