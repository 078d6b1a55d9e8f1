// Reserving a winter's bales, and releasing them for others.
import calls { Seen }
import server/backend { Now, Tx, User }
import server/http { Request }
import server/private_rows { Private }
import ../share/counts { Bales }
import ./access
import ./records { Adjustment, Reservation, Season }
import ./state { database, State }
import ./statements { Statement }

// A reservation as someone saw it when they chose to change it. If it has changed since, they're
// refused, so that a surplus isn't released once by its owner and again by the farmer.
pub data Holding { season: Int, owner_id: Text, reserved: Int }

pub fn Holding.new(owner_id: Str, reservation: Reservation) -> Holding {
  Holding { season: reservation.season, owner_id, reserved: reservation.reserved }
}

// Gives the user's own statement if `owner_id` is none. An export's address has its file's name, so
// moving this to statements.stet would break any page that's open.
export query statement(user: User, request: Request, now: Now, owner_id: Text?) -> Statement {
  addresses = access.addresses(user)
  database.read(request, db => statements.read_statement(user, db, addresses, now, owner_id))
}

// Changes take effect one at a time, so of two owners who claim the same bales, the second is told
// what's left.
export mutation reserve(edit db: State, edit tx: Tx, seen: Seen<Holding>, bales: Bales) {
  var reservation = reservation_to_change(db, tx, seen), season = db.season()
  if season.has_ended(tx.now) { fail calls.invalid("The season has ended.") }

  season.set_aside(bales)
  reservation.reserved += bales
  save(edit db, edit tx, season, seen.value.owner_id, reservation, change: bales)
}

export mutation release(edit db: State, edit tx: Tx, seen: Seen<Holding>, bales: Bales) {
  var reservation = reservation_to_change(db, tx, seen), season = db.season()
  reservation.release(bales)
  season.reserved -= bales
  save(edit db, edit tx, season, seen.value.owner_id, reservation, change: -bales)
}

fn reservation_to_change(db: State, tx: Tx, seen: Seen<Holding>) -> Reservation {
  owner_id = seen.value.owner_id
  reservation = access.reservation(db, access.writer(tx), owner_id, :change_reservation)
  seen.check_unchanged(Holding(owner_id, reservation))
  reservation
}

fn save(
  edit db: State,
  edit tx: Tx,
  season: Season,
  owner_id: Str,
  reservation: Reservation,
  change: Int,
) {
  access.writer(tx).check_room(:change, db.adjustments.count_under((db.season_number, owner_id)))
  (number, day) = (db.season_number, season.today(tx.now))
  adjustment = Adjustment { season: number, day, change, author_id: tx.user_id }
  db.adjustments.insert((number, owner_id, tx.new_id()), Private(owner_id, adjustment))
  db.reservations.put((number, owner_id), Private(owner_id, reservation))
  db.seasons.put(number, season)
}
