// The barn's count, and the log of how it came to be.
import calls { Seen }
import time { Date }
import server/backend { Tx, User }
import server/private_rows { Private }
import ../share/counts { Bales }
import ./access { Caller }
import ./account
import ./records { Counted, Note, Reservation, Season, StockEntry }
import ./roles { Role }
import ./state { State }

// `counted` is none unless it's a recount.
pub data LogEntry { key id: Text, day: Date, change: Int, counted: Int?, note: Text, author: Text }

// The log has its newest entry first.
pub data Summary { in_barn: Int = 0, uncollected: Int = 0, log: List<LogEntry> = [] }

export query summary(user: User, db: State) -> Summary {
  claim succeeds == (user.role >= Role.farmhand.rank())
  claim if succeeds { result.in_barn == bales_in_barn(db) }
  claim if succeeds { result.uncollected == bales_owed(db) }

  // The farm is never shown that it owes more hay than it has.
  claim if succeeds { result.uncollected <= result.in_barn }

  collected = total_collected(db, access.viewer(user))
  season = db.seasons.get(db.season_number) else return Summary {}
  log = db.stock_log.all().under(db.season_number).reversed().map(row => {
    StockEntry { day, change, counted, note, author_id, .. } = row.value()
    LogEntry { id: row.key().1, day, change, counted, note, author: account.name_of(db, author_id) }
  })

  Summary { in_barn: season.stocked - collected, uncollected: season.reserved - collected, log }
}

// The bales that have left the barn this season.
fn total_collected(db: State, caller: Caller) -> Int {
  reservations = access.all_reservations(db, caller, db.season_number)
  proof counts_each_once(SpecMap.of(reservations), db.reservations.contents(), db.season_number)
  reservations.values().sum(reservation => reservation.collected)
}

export mutation put_in(edit db: State, edit tx: Tx, bales: Bales, note: Note) {
  restock(edit db, edit tx, bales, note)
}

export mutation take_out(edit db: State, edit tx: Tx, bales: Bales, note: Note) {
  restock(edit db, edit tx, -bales, note)
}

pub fn restock(edit db: State, edit tx: Tx, change: Int, note: Note) {
  access.writer(tx).permit(:run_barn)
  var season = db.season()
  season.restock(change)
  save(edit db, edit tx, season, change, note)
}

// What the book had in the barn when the farmer chose to recount it.
pub data Stock { season: Int, in_barn: Int }

export mutation recount(
  edit db: State,
  edit tx: Tx,
  seen: Seen<Stock>,
  bales: Counted,
  note: Note,
) {
  claim if succeeds { bales_in_barn(db) == bales }

  // It never replaces a figure that the farmer hasn't seen, or leaves owners' hay uncovered.
  claim if succeeds { bales_in_barn(old db) == seen.value.in_barn }
  claim if succeeds {
    bales_owed(db) == bales_owed(old db) and bales_owed(db) <= bales
  }

  caller = access.writer(tx)
  caller.permit(:run_barn)
  var season = db.season()
  collected = total_collected(db, caller)
  in_barn = season.stocked - collected
  seen.check_unchanged(Stock { season: db.season_number, in_barn })

  season.recount(bales, collected)
  save(edit db, edit tx, season, bales - in_barn, note, counted: bales)
}

fn save(
  edit db: State,
  edit tx: Tx,
  season: Season,
  change: Int,
  note: Note,
  counted: Counted? = none,
) {
  (number, day) = (db.season_number, season.today(tx.now))
  entry = StockEntry { season: number, day, change, note, author_id: tx.user_id, counted }
  db.stock_log.insert((number, tx.new_id()), entry)
  db.seasons.put(number, season)
}

// Gives the latest recount's day, if a pickup that it may have allowed for has changed since.
export query doubtful_recount(user: User, db: State) -> Date? {
  find_doubtful_recount(db, access.viewer(user))
}

fn find_doubtful_recount(db: State, caller: Caller) -> Date? {
  claim if succeeds and every id: Text { recount_day(db, id) is none } { result is none }
  claim if succeeds {
    every id: Text {
      if recount_day(db, id) is some(day) and is_latest_recount(db, id) {
        result
          == if was_undone_since(db, id, day) or was_marked_since(db, id, day) {
            some(day)
          } else {
            none
          }
      }
    }
  }

  caller.permit(:see_book)
  (id, day) = try latest_recount(db)
  if has_late_undo(db, caller, id, day) or has_late_marking(db, caller, id, day) {
    day
  } else {
    none
  }
}

// Gives its id and its day.
fn latest_recount(db: State) -> (Text, Date)? {
  claim if result is none {
    every id: Text { recount_day(db, id) is none }
  }

  claim if result is some((id, day)) { recount_day(db, id) == day and is_latest_recount(db, id) }

  log = db.stock_log.all().under(db.season_number).to_list()
  recounts = log.filter(((_, entry)) => entry.counted is not none)
  (key, latest) = try recounts.max_by(((key, _)) => key.1[..])
  prove every id: Text {
    if recount_day(db, id) is not none {
      any row in recounts { row.0.1 == id }
    }
  }

  (key.1, latest.day)
}

fn has_late_undo(db: State, caller: Caller, recount_id: Text, day: Date) -> Bool {
  claim if succeeds { result == was_undone_since(db, recount_id, day) }

  access.all_undos(db, caller).any(((_, undo)) => undo.id > recount_id and undo.pickup.day <= day)
}

// This doesn't find a pickup that has been undone again, but `has_late_undo` does.
fn has_late_marking(db: State, caller: Caller, recount_id: Text, day: Date) -> Bool {
  claim if succeeds { result == was_marked_since(db, recount_id, day) }

  owners = access.all_reservations(db, caller, db.season_number)
  for owner_id, _ in owners {
    invariant every earlier: Text {
      if owners.has(earlier) and not _rest.has(earlier) {
        not was_own_marked_since(db, earlier, recount_id, day)
      }
    }

    is_found = access.loads(db, caller, db.season_number, owner_id).any((id, load) => {
      // All that's known of an older marking is that it wasn't before its load was entered.
      load.pickup() is some(pickup) and pickup.day < day and (load.marking_id else id) > recount_id
    })

    if is_found { return true }
  }

  false
}

// ## For the claims on `summary` and `recount`

spec fn bales_in_barn(db: State) -> Int {
  season = db.seasons.row(db.season_number) else return 0
  season.stocked - collected_in(db.reservations.contents(), db.season_number)
}

spec fn bales_owed(db: State) -> Int {
  season = db.seasons.row(db.season_number) else return 0
  season.reserved - collected_in(db.reservations.contents(), db.season_number)
}

spec fn collected_in(rows: SpecMap<(Int, Text), Private<Reservation>>, season: Int) -> Int {
  rows.entry_list()
    .sum(row => if row.key.0 == season { access.inside(row.value)?.collected else 0 } else { 0 })
}

// Adding up a season's reservations by owner misses no row, and counts none twice.
proof fn counts_each_once(
  by_owner: SpecMap<Text, Reservation>,
  rows: SpecMap<(Int, Text), Private<Reservation>>,
  season: Int,
) {
  require every owner: Text {
    by_owner.get(owner) == access.inside(rows.get((season, owner)))
  }

  decreases by_owner.size()
  claim by_owner.entry_list().sum(entry => entry.value.collected) == collected_in(rows, season)

  if by_owner.entry_list().first() is some(first) {
    counts_each_once(by_owner.without(first.key), rows.without((season, first.key)), season)
  }
}

// ## For the claims on `find_doubtful_recount`

spec fn recount_day(db: State, id: Text) -> Date? {
  entry = try db.stock_log.row((db.season_number, id))
  if entry.counted is none { none } else { entry.day }
}

spec fn is_latest_recount(db: State, id: Text) -> Bool {
  every other: Text { other <= id or recount_day(db, other) is none }
}

spec fn was_undone_since(db: State, recount_id: Text, day: Date) -> Bool {
  any key: (Int, Text, Text, Int) {
    key.0 == db.season_number
      and access.inside(db.undos.row(key)) is some(undo)
      and undo.id > recount_id
      and undo.pickup.day <= day
  }
}

spec fn was_marked_since(db: State, recount_id: Text, day: Date) -> Bool {
  any owner_id: Text {
    db.reservations.has((db.season_number, owner_id))
      and was_own_marked_since(db, owner_id, recount_id, day)
  }
}

spec fn was_own_marked_since(db: State, owner_id: Text, recount_id: Text, day: Date) -> Bool {
  any id: Text {
    access.inside(db.loads.row((db.season_number, owner_id, id))) is some(load)
      and load.status is :collected(pickup)
      and (load.marking_id else id) > recount_id
      and pickup.day < day
  }
}
