// The barn's count, and the log of how it came to be.
import time { Date }
import server/backend { Tx, User }
import ../share/counts { Bales }
import ./access
import ./account
import ./records { Note, StockEntry }
import ./state { State }

pub data LogEntry { key id: Text, day: Date, change: Int, note: Text, author: Text }

// The log has its newest entry first.
pub data Summary { in_barn: Int = 0, uncollected: Int = 0, log: List<LogEntry> = [] }

export query summary(user: User, db: State) -> Summary {
  reservations = access.all_reservations(db, access.viewer(user)).values()
  season = db.seasons.get(db.season_number) else return Summary {}
  log = db.stock_log.all().under(db.season_number).reversed().map(row => {
    StockEntry { day, change, note, author_id, .. } = row.value()
    LogEntry { id: row.key().1, day, change, note, author: account.name_of(db, author_id) }
  })

  collected = reservations.sum(reservation => reservation.collected)
  Summary { in_barn: season.stocked - collected, uncollected: season.reserved - collected, log }
}

export mutation put_in(edit db: State, edit tx: Tx, bales: Bales, note: Note) {
  restock(edit db, edit tx, bales, note)
}

export mutation take_out(edit db: State, edit tx: Tx, bales: Bales, note: Note) {
  restock(edit db, edit tx, -bales, note)
}

pub fn restock(edit db: State, edit tx: Tx, change: Int, note: Note) {
  access.writer(tx).permit(:run_barn)
  var season = db.season()
  season.restock(change)

  (number, day) = (db.season_number, season.today(tx.now))
  entry = StockEntry { season: number, day, change, note, author_id: tx.user_id }
  db.stock_log.insert((number, tx.new_id()), entry)
  db.seasons.put(number, season)
}
