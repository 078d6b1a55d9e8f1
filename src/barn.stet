// The barn's count, and the log of how it came to be.
part barn_spec

import calls { Seen }
import time { Date }
import server/backend { Tx, User }
import server/private_rows { Private }
import ../share/counts { Bales }
import ./access { Caller }
import ./account
import ./records { Counted, Note, Reservation, Season, StockEntry }
import ./recount_warning
import ./roles { Role }
import ./state { State }

// `counted` is none unless it's a recount.
pub data LogEntry { key id: Text, day: Date, change: Int, counted: Int?, note: Text, author: Text }

// The log has its newest entry first.
pub data Summary { in_barn: Int = 0, uncollected: Int = 0, log: List<LogEntry> = [] }

export query summary(user: User, db: State) -> Summary {
  claim succeeds == (user.role >= Role.farmhand.rank())
  claim if succeeds { result.in_barn == bales_in_barn(db) }
  claim if succeeds { result.uncollected == bales_owed(db) }

  // The farm is never shown that it owes more hay than it has.
  claim if succeeds { result.uncollected <= result.in_barn }

  collected = total_collected(db, access.viewer(user))
  season = db.seasons.get(db.season_number) else return Summary {}
  log = db.stock_log.all().under(db.season_number).reversed().map(row => {
    StockEntry { day, change, counted, note, author_id, .. } = row.value()
    LogEntry { id: row.key().1, day, change, counted, note, author: account.name_of(db, author_id) }
  })

  Summary { in_barn: season.stocked - collected, uncollected: season.reserved - collected, log }
}

// The bales that have left the barn this season.
fn total_collected(db: State, caller: Caller) -> Int {
  reservations = access.all_reservations(db, caller, db.season_number)
  proof counts_each_once(SpecMap.of(reservations), db.reservations.contents(), db.season_number)
  reservations.values().sum(reservation => reservation.collected)
}

export mutation put_in(edit db: State, edit tx: Tx, bales: Bales, note: Note) {
  restock(edit db, edit tx, bales, note)
}

export mutation take_out(edit db: State, edit tx: Tx, bales: Bales, note: Note) {
  restock(edit db, edit tx, -bales, note)
}

pub fn restock(edit db: State, edit tx: Tx, change: Int, note: Note) {
  access.writer(tx).permit(:run_barn)
  var season = db.season()
  season.restock(change)
  save(edit db, edit tx, season, change, note)
}

// What the book had in the barn when the farmer chose to recount it.
pub data Stock { season: Int, in_barn: Int }

export mutation recount(
  edit db: State,
  edit tx: Tx,
  seen: Seen<Stock>,
  bales: Counted,
  note: Note,
) {
  claim if succeeds { bales_in_barn(db) == bales }

  // It never replaces a figure that the farmer hasn't seen, or leaves owners' hay uncovered.
  claim if succeeds { bales_in_barn(old db) == seen.value.in_barn }
  claim if succeeds {
    bales_owed(db) == bales_owed(old db) and bales_owed(db) <= bales
  }

  caller = access.writer(tx)
  caller.permit(:run_barn)
  var season = db.season()
  collected = total_collected(db, caller)
  in_barn = season.stocked - collected
  seen.check_unchanged(Stock { season: db.season_number, in_barn })

  season.recount(bales, collected)
  save(edit db, edit tx, season, bales - in_barn, note, counted: bales)
}

fn save(
  edit db: State,
  edit tx: Tx,
  season: Season,
  change: Int,
  note: Note,
  counted: Counted? = none,
) {
  (number, day) = (db.season_number, season.today(tx.now))
  entry = StockEntry { season: number, day, change, note, author_id: tx.user_id, counted }
  db.stock_log.insert((number, tx.new_id()), entry)
  db.seasons.put(number, season)
}

// An export's address has its file's name, so moving this to recount_warning.stet would break any
// page that's open.
export query doubtful_recount(user: User, db: State) -> Date? {
  recount_warning.find_doubtful_recount(db, access.viewer(user))
}
