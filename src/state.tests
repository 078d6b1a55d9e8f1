// These tests break each rule on purpose. The mutations never do, so nothing else would notice if a
// rule were weakened or removed.
import ./helpers { day, plan_of }
import ./records { Status, Terms }

fn season_until(last_day: Str) -> Season {
  Season { terms: Terms { ends_on: day(last_day), notice: "" }, zone: "UTC" }
}

// The farm is in its second season. Ann has reserved 40 of its 100 bales, and canceled a load.
fn sample() -> State {
  var db = State { season_number: 2 }
  db.seasons.insert(1, season_until("2026-04-30"))
  db.seasons.insert(2, season_until("2027-04-30"))
  add_stock(edit db, "first", 100)
  adjust(edit db, "first", 40)
  put_load(edit db, :canceled, id: "first")
  db
}

fn stock_entry(change: Int) -> StockEntry {
  StockEntry { season: 2, day: day("2027-03-01"), change, note: "", author_id: "fay" }
}

fn add_stock(edit db: State, id: Str, change: Int) {
  db.stock_log.insert((2, id), stock_entry(change))
  _ = db.seasons.update(2, season => { season.stocked += change })
}

fn edit_anns_reservation(edit db: State, make_edit: fn(edit Reservation)) {
  stored = db.reservations.get((2, "ann")) else Private("ann", Reservation { season: 2 })
  var reservation = copy (stored.read(read_as("ann")) else never)
  make_edit(edit reservation)
  db.reservations.put((2, "ann"), Private("ann", reservation))
}

fn add_to_history(edit db: State, id: Str, change: Int, author_id: Str = "ann") {
  adjustment = Adjustment { season: 2, day: day("2027-03-01"), change, author_id }
  db.adjustments.put((2, "ann", id), Private("ann", adjustment))
}

fn adjust(edit db: State, id: Str, change: Int, author_id: Str = "ann") {
  add_to_history(edit db, id, change, author_id)
  edit_anns_reservation(edit db, reservation => { reservation.reserved += change })
  _ = db.seasons.update(2, season => { season.reserved += change })
}

// Returns the name of the rule that this edit of the sample breaks, or "" if it breaks none.
fn broken(user_id: Str, role: Role, make_edit: fn(edit State)) -> Text {
  broken_from(sample(), user_id, role, make_edit)
}

fn broken_from(before: State, user_id: Str, role: Role, make_edit: fn(edit State)) -> Text {
  var after = copy before, tx = saved_state.fake_tx(user_id, Moment.epoch(), role.rank())
  make_edit(edit after)
  saved_state.run_rules(before, after, edit tx)
  if tx.broken_rule is some(rule) { "{rule.text()}" } else { "" }
}

test "only the farm can set someone else's name" {
  rule = "only the farm can set someone else's name"
  expect broken("ann", :owner, db => db.names.put("ann", "Ann")) == ""
  expect broken("bo", :farmhand, db => db.names.put("ann", "Ann")) == ""
  expect broken("bo", :owner, db => db.names.put("ann", "Ann")) == rule
}

test "someone in any season's order book keeps their name" {
  var before = sample()
  before.reservations.insert((1, "bo"), Private("bo", Reservation { season: 1 }))
  for id in ["ann", "bo", "cy"] { before.names.insert(id, id) }

  rule = "someone in any season's order book keeps their name"
  expect broken_from(before, "fay", :farmer, db => db.names.remove(each("ann", "bo"))) == rule
  expect broken_from(before, "fay", :farmer, db => db.names.remove("cy")) == ""
  expect broken_from(before, "bo", :owner, db => db.names.put("bo", "Bo")) == ""
}

fn extend_season(edit db: State, number: Int) {
  _ = db.seasons.update(number, season => { season.terms.ends_on = day("2027-05-15") })
}

test "only the farmer runs the barn" {
  (rule, role) = ("only the farmer runs the barn", each(Role.owner, Role.farmhand))
  expect broken("fay", :farmer, db => extend_season(edit db, 2)) == ""
  expect broken("bo", role, db => extend_season(edit db, 2)) == rule
  expect broken("bo", role, db => { db.season_number = 3 }) == rule
  expect broken("bo", role, db => add_stock(edit db, "more", 5)) == rule
}

test "an earlier season never changes" {
  rule = "an earlier season never changes"
  expect broken("fay", :farmer, db => extend_season(edit db, 1)) == rule
  expect broken("fay", :farmer, db => { db.season_number = 1 }) == rule
}

fn open_third_season(edit db: State) {
  db.season_number = 3
  db.seasons.insert(3, season_until("2028-04-30"))
}

type Part = names | terms | stock_log | reservations | adjustments | loads

// Each of these edits one part of the second season's book and keeps its totals, so that no other
// clause of a rule can object in place of the one about that part.
fn edit_only(edit db: State, part: Part) {
  match part {
    :names => db.names.put("ann", "Ann")
    :terms => extend_season(edit db, 2)
    :stock_log => {
      db.stock_log.insert((2, "in"), stock_entry(5))
      db.stock_log.insert((2, "out"), stock_entry(-5))
    }
    :reservations => db.reservations.insert((2, "bo"), Private("bo", Reservation { season: 2 }))
    :adjustments => {
      add_to_history(edit db, "more", 5, "fay")
      add_to_history(edit db, "fewer", -5, "fay")
    }
    :loads => put_load(edit db, :canceled_by_farm, id: "more")
  }
}

test "an earlier season's log, reservations, histories and loads never change" {
  rule = "an earlier season never changes"
  part = each(Part.stock_log, :reservations, :adjustments, :loads)
  var before = sample_with(ten_collected(), collected: 10)
  expect broken_from(before, "fay", :farmer, db => edit_only(edit db, part)) == ""
  expect broken_from(before, "fay", :farmer, open_third_season) == ""

  while_opening = broken_from(before, "fay", :farmer, db => {
    edit_only(edit db, part)
    open_third_season(edit db)
  })

  expect while_opening == rule

  open_third_season(edit before)
  expect broken_from(before, "fay", :farmer, db => edit_only(edit db, part)) == rule
}

test "an earlier season's rows aren't cleared away, even if they're empty" {
  rule = "an earlier season never changes"
  expect broken("fay", :farmer, db => db.seasons.remove(1)) == rule

  var before = sample()
  before.reservations.insert((1, "bo"), Private("bo", Reservation { season: 1 }))
  expect broken_from(before, "fay", :farmer, db => db.reservations.remove((1, "bo"))) == rule
}

test "history is never rewritten" {
  rule = "history is never rewritten"
  reworded = StockEntry { ..stock_entry(100), note: "Something else" }
  expect broken("fay", :farmer, db => db.stock_log.put((2, "first"), reworded)) == rule
  expect broken("fay", :farmer, db => add_to_history(edit db, "first", 40, "fay")) == rule
}

test "a line of history names whoever made the change" {
  rule = "a line of history names whoever made the change"
  expect broken("flo", :farmer, db => add_stock(edit db, "more", 5)) == rule  // It names Fay.
  expect broken("fay", :farmer, db => adjust(edit db, "more", -5, author_id: "ann")) == rule
  expect broken("ann", :owner, db => adjust(edit db, "more", -5, author_id: "fay")) == rule
}

test "the barn's stock is the sum of its log" {
  rule = "the barn's stock is the sum of its log"
  expect broken("fay", :farmer, db => add_stock(edit db, "more", 5)) == ""
  expect broken("fay", :farmer, db => db.stock_log.put((2, "more"), stock_entry(5))) == rule
}

test "only its owner or the farmer changes a reservation" {
  rule = "only its owner or the farmer changes a reservation"
  change = each(5, -5)
  expect broken("ann", :owner, db => adjust(edit db, "more", change)) == ""
  expect broken("fay", :farmer, db => adjust(edit db, "more", change, "fay")) == ""
  expect broken("bo", each(:owner, :farmhand), db => adjust(edit db, "more", change, "bo")) == rule
}

test "the barn counts every reservation" {
  forgotten = Season { ..season_until("2027-04-30"), stocked: 100, reserved: 0 }
  expect broken("fay", :farmer, db => db.seasons.put(2, forgotten))
    == "the barn counts every reservation"
}

test "a reservation is the sum of its history" {
  expect broken("ann", :owner, db => add_to_history(edit db, "more", 5))
    == "a reservation is the sum of its history"
}

// Saves a load of ten bales for Ann, without counting it. `by` marked it, if it's collected.
fn put_load(edit db: State, status: Status, id: Str = "load", by: Text? = "fay") {
  marked_by = if status is :collected(_) { by } else { none }
  load = Load { season: 2, bales: 10, due_on: day("2027-03-06"), note: "", status, marked_by }
  db.loads.put((2, "ann", id), Private("ann", load))
}

fn request_ten(edit db: State) {
  put_load(edit db, :waiting)
  edit_anns_reservation(edit db, reservation => { reservation.requested = 10 })
}

fn ten_collected() -> Status { :collected(Pickup { day: day("2027-03-01"), bales: 10 }) }

fn collect_ten(edit db: State) {
  put_load(edit db, ten_collected())
  edit_anns_reservation(edit db, reservation => { reservation.collected = 10 })
}

test "only its owner or the farm changes a load" {
  rule = "only its owner or the farm changes a load"
  expect broken("ann", :owner, request_ten) == "" and broken("hal", :farmhand, request_ten) == ""
  expect broken("bo", :owner, request_ten) == rule
  expect broken("bo", :owner, db => db.loads.remove((2, "ann", "first"))) == rule
}

test "only the farm says what was collected" {
  expect broken("fay", :farmhand, collect_ten) == ""
  expect broken("ann", :owner, collect_ten) == "only the farm says what was collected"
}

test "a reservation counts its loads" {
  expect broken("fay", :farmer, db => put_load(edit db, :waiting))
    == "a reservation counts its waiting loads"
  expect broken("fay", :farmer, db => put_load(edit db, ten_collected()))
    == "a reservation counts its collected loads"
}

// Saves a load that was requested as ten bales, and counts it as given.
fn count_as(edit db: State, status: Status, requested: Int, collected: Int) {
  put_load(edit db, status)
  edit_anns_reservation(edit db, reservation => {
    reservation.requested = requested
    reservation.collected = collected
  })
}

test "a short load counts for what left the barn, and a canceled one for nothing" {
  waiting_rule = "a reservation counts its waiting loads"
  collected_rule = "a reservation counts its collected loads"
  short = Status.collected(Pickup { day: day("2027-03-01"), bales: 7 })
  expect broken("fay", :farmer, db => count_as(edit db, short, 0, 7)) == ""
  expect broken("fay", :farmer, db => count_as(edit db, short, 3, 7)) == waiting_rule
  expect broken("fay", :farmer, db => count_as(edit db, short, 0, 10)) == collected_rule

  expect broken("fay", :farmer, db => count_as(edit db, :canceled_by_farm, 0, 0)) == ""
  expect broken("fay", :farmer, db => count_as(edit db, :canceled_by_farm, 10, 0)) == waiting_rule
  expect broken("fay", :farmer, db => count_as(edit db, :canceled_by_farm, 0, 10)) == collected_rule
}

fn sample_with(status: Status, requested: Int = 0, collected: Int = 0) -> State {
  var db = sample()
  count_as(edit db, status, requested, collected)
  db
}

test "an owner can't take back a collection, or change its count or its day" {
  before = sample_with(ten_collected(), collected: 10)
  fewer = Pickup { day: day("2027-03-01"), bales: 7 }
  earlier = Pickup { day: day("2027-02-01"), bales: 10 }
  (status, requested, collected) =
    each((Status.waiting, 10, 0), (:collected(fewer), 0, 7), (:collected(earlier), 0, 10))

  // The farm passes this rule, and is only stopped by a later one, for leaving no record.
  expect broken_from(
    before,
    "fay",
    :farmhand,
    db => count_as(edit db, status, requested, collected),
  ) == "a pickup only leaves the bill with a record"
  expect broken_from(before, "ann", :owner, db => count_as(edit db, status, requested, collected))
    == "only the farm says what was collected"
}

// This leaves the totals right, so that no other rule objects.
fn remove_load(edit db: State) {
  count_as(edit db, :canceled, 0, 0)
  db.loads.remove((2, "ann", "load"))
}

test "a load is never removed" {
  rule = "a load is never removed"
  (waiting, canceled) = (sample_with(:waiting, requested: 10), sample_with(:canceled))
  for before in [copy waiting, copy canceled] {
    expect broken_from(before, "ann", :owner, remove_load) == rule
  }

  for before in [waiting, canceled, sample_with(ten_collected(), collected: 10)] {
    expect broken_from(before, "fay", :farmer, remove_load) == rule
  }
}

test "a canceled load never changes" {
  rule = "a canceled load never changes"
  (status, other) = each((Status.canceled, Status.canceled_by_farm), (:canceled_by_farm, :canceled))
  before = sample_with(status)
  expect broken_from(before, "ann", :owner, request_ten) == rule
  expect broken_from(before, "fay", :farmer, request_ten) == rule
  expect broken_from(before, "fay", :farmer, collect_ten) == rule
  expect broken_from(before, "fay", :farmer, db => put_load(edit db, other)) == rule
}

test "a load says whether its owner canceled it" {
  (rule, before) =
    ("a load says whether its owner canceled it", sample_with(:waiting, requested: 10))
  expect broken_from(before, "ann", :owner, db => count_as(edit db, :canceled, 0, 0)) == ""
  expect broken_from(before, "hal", :farmhand, db => count_as(edit db, :canceled, 0, 0)) == rule

  by_farm = Status.canceled_by_farm
  expect broken_from(before, "hal", :farmhand, db => count_as(edit db, by_farm, 0, 0)) == ""
  expect broken_from(before, "ann", :owner, db => count_as(edit db, by_farm, 0, 0)) == rule
}

// Each of these keeps the totals, which go by what's in a row and not by its key.
test "a row is filed under its own season and owner" {
  rule = "a row is filed under its own season and owner"
  entry = StockEntry { ..stock_entry(0), season: 1 }
  expect broken("fay", :farmer, db => db.stock_log.insert((2, "more"), entry)) == rule

  (season, owner) = each((1, "bo"), (2, "cy"))
  reservation = Private(owner, Reservation { season })
  expect broken("fay", :farmer, db => db.reservations.insert((2, "bo"), reservation)) == rule

  today = day("2027-03-01")
  line = Private(owner, Adjustment { season, day: today, change: 0, author_id: "fay" })
  expect broken("fay", :farmer, db => db.adjustments.insert((2, "bo", "more"), line)) == rule

  load =
    Private(owner, Load { season, bales: 5, due_on: today, note: "", status: :canceled_by_farm })
  expect broken("fay", :farmer, db => db.loads.insert((2, "bo", "more"), load)) == rule
}

test "an owner can't make another's reservation theirs to read" {
  relabeled = Private("bo", Reservation { season: 2, reserved: 40 })
  expect broken("bo", :owner, db => db.reservations.put((2, "ann"), relabeled))
    == "a row is filed under its own season and owner"
}

// Ann has this many loads, and this many lines of history. The sample has one of each.
fn crowded_sample(rows: Int) -> State {
  var db = sample()
  for n in 1..rows {
    put_load(edit db, :canceled, id: "{n}")
    add_to_history(edit db, "{n}", 0)
  }

  db
}

fn reserve_five(edit db: State) { adjust(edit db, "more", 5) }

test "an owner can't fill the order book, but the farm can add to theirs" {
  (nearly_full, full) = (crowded_sample(999), crowded_sample(1_000))
  rule = "an owner can't fill the order book"
  expect broken_from(nearly_full, "ann", :owner, request_ten) == ""
  expect broken_from(nearly_full, "ann", :owner, reserve_five) == ""
  expect broken_from(full, "ann", :owner, request_ten) == rule
  expect broken_from(full, "ann", :owner, reserve_five) == rule
  expect broken_from(full, "hal", :farmhand, request_ten) == ""
  expect broken_from(full, "fay", :farmer, db => adjust(edit db, "more", -5, "fay")) == ""
}

test "a collected load names whoever marked it" {
  rule = "a collected load names whoever marked it"
  expect broken("fay", :farmhand, collect_ten) == ""
  expect broken("hal", :farmhand, collect_ten) == rule  // It names Fay.

  unsigned = broken("hal", :farmhand, db => {
    collect_ten(edit db)
    put_load(edit db, ten_collected(), by: none)
  })

  expect unsigned == rule

  before = sample_with(ten_collected(), collected: 10)
  expect broken_from(before, "hal", :farmhand, db => put_load(edit db, ten_collected(), by: "flo"))
    == rule
  expect broken_from(before, "ann", :owner, db => put_load(edit db, ten_collected(), by: "ann"))
    == "only the farm says what was collected"
}

// Hal's record of undoing the ten bales that Fay had marked.
fn hals_undo() -> Undo {
  today = day("2027-03-01")
  pickup = Pickup { day: today, bales: 10 }
  Undo { id: "undo", day: today, author_id: "hal", pickup, marked_by: "fay" }
}

fn put_undo(edit db: State, undo: Undo, owner: Str = "ann") {
  db.undos.put((2, "ann", "load", 0), Private(owner, undo))
}

fn undo_ten(edit db: State, undo: Undo, owner: Str = "ann") {
  count_as(edit db, :waiting, 10, 0)
  put_undo(edit db, undo, owner)
}

test "a pickup only leaves the bill with a record" {
  rule = "a pickup only leaves the bill with a record"
  var before = sample_with(ten_collected(), collected: 10)
  expect broken_from(before, "hal", :farmhand, db => undo_ten(edit db, hals_undo())) == ""
  expect broken_from(before, "hal", :farmhand, db => count_as(edit db, :waiting, 10, 0)) == rule
  expect broken_from(before, "hal", :farmhand, db => count_as(edit db, :canceled_by_farm, 0, 0))
    == rule
  expect broken_from(before, "hal", :farmhand, db => put_load(edit db, ten_collected(), by: "hal"))
    == rule

  put_undo(edit before, hals_undo())  // An earlier undo's record won't do.
  expect broken_from(before, "hal", :farmhand, db => count_as(edit db, :waiting, 10, 0)) == rule
}

test "the record of an undo is never changed or removed" {
  rule = "the record of an undo is never changed or removed"
  var before = sample_with(ten_collected(), collected: 10)
  undo_ten(edit before, hals_undo())
  redated = Undo { ..hals_undo(), day: day("2027-02-01") }
  expect broken_from(before, "hal", :farmer, db => put_undo(edit db, redated)) == rule
  expect broken_from(before, "hal", :farmer, db => db.undos.remove((2, "ann", "load", 0))) == rule
}

test "an undo says truly what was undone, and by whom" {
  rule = "an undo says truly what was undone, and by whom"
  (before, honest) = (sample_with(ten_collected(), collected: 10), hals_undo())
  for untrue in [
    Undo { ..honest, author_id: "fay" },
    Undo { ..honest, marked_by: "hal" },
    Undo { ..honest, marked_by: none },
    Undo { ..honest, pickup: Pickup { ..honest.pickup, bales: 1 } },
    Undo { ..honest, pickup: Pickup { ..honest.pickup, day: day("2027-02-01") } },
  ] {
    expect broken_from(before, "hal", :farmhand, db => undo_ten(edit db, untrue)) == rule
  }

  expect broken_from(before, "hal", :farmhand, db => undo_ten(edit db, honest, owner: "bo")) == rule

  twice = broken_from(before, "hal", :farmhand, db => {
    undo_ten(edit db, honest)
    db.undos.put((2, "ann", "load", 1), Private("ann", honest))
  })

  expect twice == rule

  // Nothing is undone in either of these.
  expect broken_from(before, "hal", :farmhand, db => put_undo(edit db, honest)) == rule
  expect broken("hal", :farmhand, db => put_undo(edit db, honest)) == rule
}

fn put_plan(edit db: State, author_id: Str, owner: Str = "ann", season: Int = 2) {
  plan = plan_of("03-01", 10, 7)
  saved = SavedPlan { plan, author_id, saved_on: plan.counted_on, revision: "first" }
  db.plans.put((season, "ann"), Private(owner, saved))
}

test "only its owner or the farmer changes a plan" {
  (rule, role) = ("only its owner or the farmer changes a plan", each(Role.owner, Role.farmhand))
  expect broken("ann", role, db => put_plan(edit db, "ann")) == ""
  expect broken("fay", :farmer, db => put_plan(edit db, "fay")) == ""
  expect broken("bo", role, db => put_plan(edit db, "bo")) == rule

  var before = sample()
  put_plan(edit before, "fay")
  expect broken_from(before, "ann", role, db => db.plans.remove((2, "ann"))) == ""
  expect broken_from(before, "bo", role, db => db.plans.remove((2, "ann"))) == rule
}

test "a plan is its owner's, and names whoever saved it" {
  rule = "a plan is its owner's, and names whoever saved it"
  expect broken("ann", :owner, db => put_plan(edit db, "fay")) == rule
  expect broken("fay", :farmer, db => put_plan(edit db, "ann")) == rule
  expect broken("fay", :farmer, db => put_plan(edit db, "fay", owner: "bo")) == rule
}

test "an earlier season's plans never change" {
  expect broken("fay", :farmer, db => put_plan(edit db, "fay", season: 1))
    == "an earlier season never changes"
}

test "a plan changes nothing else in the book" {
  before = sample_with(ten_collected(), collected: 10)
  part = each(Part.names, :terms, :stock_log, :reservations, :adjustments, :loads)
  with_a_plan = broken_from(before, "fay", :farmer, db => {
    put_plan(edit db, "fay")
    edit_only(edit db, part)
  })

  expect with_a_plan == "a plan changes nothing else in the book"
}

fn recount_as_90(edit db: State) {
  db.stock_log.insert((2, "recount"), StockEntry { ..stock_entry(-10), counted: 90 })
  _ = db.seasons.update(2, season => { season.stocked -= 10 })
}

test "a recount changes only the barn's count" {
  before = sample_with(ten_collected(), collected: 10)
  expect broken_from(before, "fay", :farmer, recount_as_90) == ""

  part = each(Part.names, :terms, :reservations, :adjustments, :loads)
  with_a_recount = broken_from(before, "fay", :farmer, db => {
    recount_as_90(edit db)
    edit_only(edit db, part)
  })

  expect with_a_recount == "a recount changes only the barn's count"

  // An earlier rule objects to this one first.
  with_a_plan = broken_from(before, "fay", :farmer, db => {
    recount_as_90(edit db)
    put_plan(edit db, "fay")
  })

  expect with_a_plan == "a plan changes nothing else in the book"
}
