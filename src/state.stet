// What the server saves, and the rules that every change has to follow. Rows are held in memory,
// and each change is synced to a log on disk before the reply is sent.
import calls
import server/members
import server/private_rows { Private, read_as }
import server/saved_state
import server/store
import ./records {
  Adjustment, Load, Pickup, Reservation, SavedPlan, Season, Status, StockEntry, Undo, UserName,
}
import ./roles { Role }

pub type State {
  // By user id. Show these to others, and not email addresses.
  pub names: store.Table<Text, UserName> = store.Table(),

  // Seasons are numbered from 1, so this is 0 until the first one is opened.
  pub season_number: Int = 0,
  pub seasons: store.Table<Int, Season> = store.Table(),
  pub stock_log: store.Table<(Int, Text), StockEntry> = store.Table(),  // by season and id

  // These are by season and owner, and then by id. Only access.stet can show what's in them.
  pub reservations: store.Table<(Int, Text), Private<Reservation>> = store.Table(),
  pub adjustments: store.Table<(Int, Text, Text), Private<Adjustment>> = store.Table(),
  pub loads: store.Table<(Int, Text, Text), Private<Load>> = store.Table(),

  // By the load's key, and then the revision of it that was undone.
  pub undos: store.Table<(Int, Text, Text, Int), Private<Undo>> = store.Table(),

  pub plans: store.Table<(Int, Text), Private<SavedPlan>> = store.Table(),  // by season and owner
}

pub State is store.Tables

// The latest season, whether or not it has ended.
pub fn State.season(self) -> Season {
  @seasons.get(@season_number) else fail calls.invalid("The farmer hasn't opened a season yet.")
}

// Whether they have a reservation in any season up to the latest.
pub fn is_in_a_book(
  reservations: store.Table<(Int, Text), Private<Reservation>>,
  latest: Int,
  member_id: Str,
) -> Bool {
  for number in 1..=latest {
    if reservations.has((number, member_id)) { return true }
  }

  false
}

// Anyone can join, and loads and history are never removed, so this limits how many of each an
// owner can add in a season. It allows for a load on every day of the longest one.
pub const max_own_rows = 1_000

pub const database = saved_state.Database<State>.new()

// Users sign in with an email address that they've shown is theirs. Their session is in a cookie.
pub const store_options: saved_state.Options = saved_state.Options {
  members: members.Options {
    token_transport: :cookie,
    names: :confirmed_emails,
    top_role: Role.farmer.rank(),  // So that a farmer who leaves can be removed by another.
  },
}

pub State is saved_state.Stored {
  keeps_members = true
  keeps_jobs = true
  staff_role = Role.farmhand.rank()  // The lowest rank for an export that takes `Staff`.

  // These say who may change what. They're tested at every change, and proved of every mutation.
  // The log names the first that a change breaks.
  //
  // Three are about the whole book, and the rest are below, by subject. Keep at least one
  // `proved require` here, or the prover asks this function for the others, and not each mutation.
  fn rules(before: State, after: State, edit tx: saved_state.Tx) {
    changed = Parts.changed(before, after)

    // Reserving changes a season's totals. By `invariants`, its stock only changes with its log.
    all_but_the_barn = Parts {
      names: true,
      seasons: true,
      reservations: true,
      adjustments: true,
      loads: true,
      plans: true,
    }

    same_barn = changed.is_within(all_but_the_barn)
    kept_barn = tx.keeps_rule("only the farmer runs the barn", is_farmer(tx) or same_barn)
    proved require kept_barn

    plan_is_alone = not changed.plans or changed.is_within(Parts { plans: true })
    kept_book = tx.keeps_rule("a plan changes nothing else in the book", plan_is_alone)
    proved require kept_book

    // The count is in the barn's log, and in its season's totals.
    recount_is_alone = not has_new_recount(before, after)
      or changed.is_within(Parts { stock_log: true, seasons: true })
    kept_hay = tx.keeps_rule("a recount changes only the barn's count", recount_is_alone)
    proved require kept_hay

    name_rules(before, after, edit tx)
    season_rules(before, after, edit tx)
    history_rules(before, after, edit tx)
    load_rules(before, after, edit tx)
    pickup_rules(before, after, edit tx)
    size_rules(before, after, edit tx)
    plan_rules(before, after, edit tx)
  }

  // These keep each row in its place, and each total equal to the rows that it adds up. They're
  // proved too.
  //
  // A row can always be read as its own owner, so no `else` here is ever taken. The reads are
  // written out, since the prover doesn't follow a total through a helper that makes a Reader.
  fn invariants(before: State, after: State, edit checks: saved_state.Checks) {
    State { seasons, stock_log, reservations, adjustments, loads, .. } = after

    stock_adds_up = stock_log.totals_match(
      before.stock_log,
      key: entry => entry.season,
      amount: entry => entry.change,
      totals: seasons,
      totals_before: before.seasons,
      total: season => season.stocked,
    )
    kept_stock = checks.keeps_rule("the barn's stock is the sum of its log", stock_adds_up)
    proved require kept_stock

    reserved_adds_up = reservations.totals_match(
      before.reservations,
      key: row => row.read(read_as(row.owner))?.season else 0,
      amount: row => row.read(read_as(row.owner))?.reserved else 0,
      totals: seasons,
      totals_before: before.seasons,
      total: season => season.reserved,
    )
    kept_reserved = checks.keeps_rule("the barn counts every reservation", reserved_adds_up)
    proved require kept_reserved

    history_adds_up = adjustments.totals_match(
      before.adjustments,
      key: row => (row.read(read_as(row.owner))?.season else 0, row.owner),
      amount: row => row.read(read_as(row.owner))?.change else 0,
      totals: reservations,
      totals_before: before.reservations,
      total: row => row.read(read_as(row.owner))?.reserved else 0,
    )
    kept_history = checks.keeps_rule("a reservation is the sum of its history", history_adds_up)
    proved require kept_history

    requested_adds_up = loads.totals_match(
      before.loads,
      key: row => (row.read(read_as(row.owner))?.season else 0, row.owner),
      amount: row => if row.read(read_as(row.owner)) is some(load) {
        bales_waiting(load)
      } else {
        0
      },
      totals: reservations,
      totals_before: before.reservations,
      total: row => row.read(read_as(row.owner))?.requested else 0,
    )
    kept_requested = checks.keeps_rule("a reservation counts its waiting loads", requested_adds_up)
    proved require kept_requested

    collected_adds_up = loads.totals_match(
      before.loads,
      key: row => (row.read(read_as(row.owner))?.season else 0, row.owner),
      amount: row => if row.read(read_as(row.owner)) is some(load) { bales_gone(load) } else { 0 },
      totals: reservations,
      totals_before: before.reservations,
      total: row => row.read(read_as(row.owner))?.collected else 0,
    )
    kept_collected =
      checks.keeps_rule("a reservation counts its collected loads", collected_adds_up)
    proved require kept_collected

    // Queries find a row by its key, while the totals and who may read it go by the row itself.
    log_filed = stock_log.all_changes(before.stock_log, (key, _, row) => {
      row is none or row?.season == key.0
    })

    reservations_filed = reservations.all_changes(before.reservations, (key, _, row) => {
      is_filed(row, key.0, key.1, reservation => reservation.season)
    })

    history_filed = adjustments.all_changes(before.adjustments, (key, _, row) => {
      is_filed(row, key.0, key.1, adjustment => adjustment.season)
    })

    loads_filed = loads.all_changes(before.loads, (key, _, row) => {
      is_filed(row, key.0, key.1, load => load.season)
    })

    well_filed = log_filed and reservations_filed and history_filed and loads_filed
    kept_filing = checks.keeps_rule("a row is filed under its own season and owner", well_filed)
    proved require kept_filing
  }
}

// A row that has been removed isn't misfiled.
fn is_filed<T>(row: Private<T>?, season: Int, owner: Str, season_of: fn(T) -> Int) -> Bool {
  stored = row else return true
  stored.read(read_as(owner)) is some(found) and season_of(found) == season
}

fn is_farm(tx: saved_state.Tx) -> Bool { tx.role >= Role.farmhand.rank() }

fn is_farmer(tx: saved_state.Tx) -> Bool { tx.role >= Role.farmer.rank() }

// ## What a change has touched

// Which parts of the book have changed, or may. A rule lists those that may, and no other can.
data Parts {
  names: Bool = false,
  season_number: Bool = false,
  seasons: Bool = false,  // anything in a season's row, such as its totals
  terms: Bool = false,    // a season's terms or its time zone
  stock_log: Bool = false,
  reservations: Bool = false,
  adjustments: Bool = false,
  loads: Bool = false,
  plans: Bool = false,
}

fn Parts.changed(before: State, after: State) -> Parts {
  // A new table won't compile until it's listed here. `undos` needs no part of its own, since
  // `pickup_rules` only lets one be saved along with a change to its load.
  State {
    names,
    season_number,
    seasons,
    stock_log,
    reservations,
    adjustments,
    loads,
    undos: _,
    plans,
  } = after

  Parts {
    names: differs(names, before.names),
    season_number: season_number != before.season_number,
    seasons: differs(seasons, before.seasons),
    terms: not seasons.all_changes(before.seasons, (_, old_season, new_season) => {
      old_season?.terms == new_season?.terms and old_season?.zone == new_season?.zone
    }),
    stock_log: differs(stock_log, before.stock_log),
    reservations: differs(reservations, before.reservations),
    adjustments: differs(adjustments, before.adjustments),
    loads: differs(loads, before.loads),
    plans: differs(plans, before.plans),
  }
}

fn differs<K: store.SavedKey, V: Copy + Equal + Owned>(
  after: store.Table<K, V>,
  before: store.Table<K, V>,
) -> Bool {
  not after.all_changes(before, (_, _, _) => false)
}

fn Parts.is_within(self, allowed: Parts) -> Bool {
  Parts {
    names,
    season_number,
    seasons,
    terms,
    stock_log,
    reservations,
    adjustments,
    loads,
    plans,
  } = self

  (allowed.names or not names)
    and (allowed.season_number or not season_number)
    and (allowed.seasons or not seasons)
    and (allowed.terms or not terms)
    and (allowed.stock_log or not stock_log)
    and (allowed.reservations or not reservations)
    and (allowed.adjustments or not adjustments)
    and (allowed.loads or not loads)
    and (allowed.plans or not plans)
}

fn has_new_recount(before: State, after: State) -> Bool {
  not after.stock_log.all_changes(before.stock_log, (_, _, entry) => entry?.counted is none)
}

// ## Names

fn name_rules(before: State, after: State, edit tx: saved_state.Tx) {
  State { names, season_number, reservations, .. } = after

  only_own_name = names.all_changes(before.names, (member_id, _, _) => member_id == tx.user_id)
  tx.guard_rule("only the farm can set someone else's name", only_own_name or is_farm(tx))

  still_named = names.all_changes(before.names, (member_id, _, name) => {
    name is not none or not is_in_a_book(reservations, season_number, member_id)
  })

  kept_named = tx.keeps_rule("someone in any season's order book keeps their name", still_named)
  proved require kept_named
}

// ## Earlier seasons

fn season_rules(before: State, after: State, edit tx: saved_state.Tx) {
  State { season_number, seasons, stock_log, reservations, adjustments, loads, plans, .. } = after

  only_latest = season_number >= before.season_number
    and seasons.all_changes(before.seasons, (number, _, _) => number == season_number)
    and stock_log.all_changes(before.stock_log, (key, _, _) => key.0 == season_number)
    and reservations.all_changes(before.reservations, (key, _, _) => key.0 == season_number)
    and adjustments.all_changes(before.adjustments, (key, _, _) => key.0 == season_number)
    and loads.all_changes(before.loads, (key, _, _) => key.0 == season_number)
    and plans.all_changes(before.plans, (key, _, _) => key.0 == season_number)
  kept_past = tx.keeps_rule("an earlier season never changes", only_latest)
  proved require kept_past
}

// ## The barn's log, and each reservation's history

fn history_rules(before: State, after: State, edit tx: saved_state.Tx) {
  State { stock_log, adjustments, .. } = after

  // A reservation is the sum of its history, so this covers any change to its size.
  only_own_history =
    adjustments.all_new_values(before.adjustments, row => row.owner, id => id == tx.user_id)
  kept_reservations = tx.keeps_rule(
    "only its owner or the farmer changes a reservation",
    is_farmer(tx) or only_own_history,
  )
  proved require kept_reservations

  only_added = stock_log.all_old_rows(before.stock_log, _ => false)
    and adjustments.all_old_rows(before.adjustments, _ => false)
  kept_history = tx.keeps_rule("history is never rewritten", only_added)
  proved require kept_history

  signed_truly = stock_log.all_new_values(
    before.stock_log,
    entry => entry.author_id,
    id => id == tx.user_id,
  ) and adjustments.all_changes(before.adjustments, (_, _, row) => is_by(row, tx.user_id))
  kept_authors = tx.keeps_rule("a line of history names whoever made the change", signed_truly)
  proved require kept_authors
}

fn is_by(row: Private<Adjustment>?, user_id: Str) -> Bool {
  row is some(stored) and stored.read(read_as(stored.owner))?.author_id == user_id
}

// ## Loads

fn load_rules(before: State, after: State, edit tx: saved_state.Tx) {
  State { loads, .. } = after

  only_own_loads = loads.all_old_rows(before.loads, row => row.owner == tx.user_id)
    and loads.all_new_values(before.loads, row => row.owner, id => id == tx.user_id)
  kept_loads =
    tx.keeps_rule("only its owner or the farm changes a load", is_farm(tx) or only_own_loads)
  proved require kept_loads

  none_removed = loads.all_changes(before.loads, (_, _, new_row) => new_row is not none)
  kept_every_load = tx.keeps_rule("a load is never removed", none_removed)
  proved require kept_every_load

  none_revived = loads.all_changes(before.loads, (_, old_row, _) => {
    status_in(old_row) is not some(:canceled | :canceled_by_farm)
  })

  kept_canceled = tx.keeps_rule("a canceled load never changes", none_revived)
  proved require kept_canceled

  canceled_truly = loads.all_changes(before.loads, (key, _, row) => match status_in(row) {
    some(:canceled) => key.1 == tx.user_id
    some(:canceled_by_farm) => key.1 != tx.user_id
    else => true
  })

  kept_canceler = tx.keeps_rule("a load says whether its owner canceled it", canceled_truly)
  proved require kept_canceler
}

fn status_in(row: Private<Load>?) -> Status? {
  stored = try row
  stored.read(read_as(stored.owner))?.status
}

// ## Marking a load collected, and undoing that

fn pickup_rules(before: State, after: State, edit tx: saved_state.Tx) {
  State { loads, undos, .. } = after

  same_pickups = loads.all_changes(before.loads, (_, old_row, new_row) => {
    marking_in(old_row) == marking_in(new_row)
  })

  kept_pickups = tx.keeps_rule("only the farm says what was collected", is_farm(tx) or same_pickups)
  proved require kept_pickups

  marked_truly = loads.all_changes(before.loads, (_, old_row, new_row) => {
    marking = marking_in(new_row)
    marking is none or marking == marking_in(old_row) or marking?.by == tx.user_id
  })

  kept_marker = tx.keeps_rule("a collected load names whoever marked it", marked_truly)
  proved require kept_marker

  none_vanish = loads.all_changes(before.loads, (key, old_row, new_row) => {
    undo_key = (key.0, key.1, key.2, revision_in(old_row))
    marking_in(old_row) is none
      or marking_in(new_row) == marking_in(old_row)
      or (undos.has(undo_key) and not before.undos.has(undo_key))
  })

  kept_pickup = tx.keeps_rule("a pickup only leaves the bill with a record", none_vanish)
  proved require kept_pickup

  undos_fixed = undos.all_old_rows(before.undos, _ => false)
  kept_undos = tx.keeps_rule("the record of an undo is never changed or removed", undos_fixed)
  proved require kept_undos

  // Such a load has changed, so the rules above keep its undos to the farm and the latest season.
  undone_truly = undos.all_changes(before.undos, (key, _, row) => {
    load_key = (key.0, key.1, key.2)
    old_load = before.loads.get(load_key)
    is_undo_of(row, marking_in(old_load), key.1, tx.user_id)
      and revision_in(old_load) == key.3
      and marking_in(loads.get(load_key)) is none
  })

  kept_undoer = tx.keeps_rule("an undo says truly what was undone, and by whom", undone_truly)
  proved require kept_undoer
}

fn revision_in(row: Private<Load>?) -> Int {
  stored = row else return 0
  stored.read(read_as(stored.owner))?.revision else 0
}

// The record also has to be the load's owner's to read, and so no other owner's.
fn is_undo_of(row: Private<Undo>?, undone: Marking?, owner: Str, user_id: Str) -> Bool {
  stored = row else return false
  undo = stored.read(read_as(owner)) else return false
  undo.author_id == user_id and undone == Marking { pickup: undo.pickup, by: undo.marked_by }
}

// ## How much an owner may add

fn size_rules(before: State, after: State, edit tx: saved_state.Tx) {
  State { adjustments, loads, .. } = after

  few_loads = loads.all_changes(before.loads, (key, old_row, _) => {
    old_row is not none or loads.count_under((key.0, key.1)) <= max_own_rows
  })

  short_history = adjustments.all_changes(before.adjustments, (key, _, _) => {
    adjustments.count_under((key.0, key.1)) <= max_own_rows
  })

  kept_room = tx.keeps_rule(
    "an owner can't fill the order book",
    is_farm(tx) or (few_loads and short_history),
  )
  proved require kept_room
}

// ## Feeding plans

fn plan_rules(before: State, after: State, edit tx: saved_state.Tx) {
  State { plans, .. } = after

  only_own_plan = plans.all_changes(before.plans, (key, _, _) => key.1 == tx.user_id)
  kept_plans =
    tx.keeps_rule("only its owner or the farmer changes a plan", is_farmer(tx) or only_own_plan)
  proved require kept_plans

  planned_truly =
    plans.all_changes(before.plans, (key, _, row) => is_plan_by(row, key.1, tx.user_id))
  kept_planner = tx.keeps_rule("a plan is its owner's, and names whoever saved it", planned_truly)
  proved require kept_planner
}

// A plan that has been removed names nobody falsely.
fn is_plan_by(row: Private<SavedPlan>?, owner: Str, user_id: Str) -> Bool {
  stored = row else return true
  stored.read(read_as(owner))?.author_id == user_id
}

// ## What a load counts for
// The mutations go by `Load.requested`, `Load.collected` and `Load.pickup`. The rules mustn't call
// those, or one slip there would change both the code and what it's held to.

fn bales_waiting(load: Load) -> Int {
  match load.status {
    :waiting => load.bales
    :collected(_) | :canceled | :canceled_by_farm => 0
  }
}

fn bales_gone(load: Load) -> Int {
  match load.status {
    :collected(pickup) => pickup.bales
    :waiting | :canceled | :canceled_by_farm => 0
  }
}

data Marking { pickup: Pickup, by: Text? }

fn marking_in(row: Private<Load>?) -> Marking? {
  stored = try row
  load = try stored.read(read_as(stored.owner))
  if load.status is :collected(pickup) { Marking { pickup, by: load.marked_by } } else { none }
}
