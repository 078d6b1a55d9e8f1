// Requesting loads against a reservation, and collecting them.
import calls { Seen }
import time { Date }
import server/backend { Tx }
import server/private_rows { Private }
import ../share/counts { Bales }
import ./access { Action, Addresses, Caller }
import ./account { Contact }
import ./records { Load, Note, Pickup, Reservation, Status, Undo }
import ./state { State }

// A load as the page shows it. A decision passes this back, and is refused if it's out of date.
// `day` and `bales` are what was collected, or until then what was requested.
pub data Ticket {
  key id: Text,
  owner_id: Text,
  day: Date,
  bales: Bales,
  requested_bales: Bales,
  note: Text,
  status: Status,
  revision: Int,
}

pub fn Ticket.new(owner_id: Str, id: Str, load: Load) -> Ticket {
  Load { due_on, note, status, revision, .. } = load
  (day, bales) = if load.pickup() is some(it) { (it.day, it.bales) } else { (due_on, load.bales) }
  Ticket { id, owner_id, day, bales, requested_bales: load.bales, note, status, revision }
}

pub fn tickets(db: State, caller: Caller, owner_id: Str) -> List<Ticket> {
  access.loads(db, caller, db.season_number, owner_id).map((id, load) => Ticket(owner_id, id, load))
}

pub data UndonePickup {
  key id: Text,
  day: Date,
  author: Contact,
  pickup: Pickup,
  marked_by: Contact?,
}

pub fn UndonePickup.new(db: State, addresses: Addresses, undone: Undo) -> UndonePickup {
  Undo { id, day, author_id, pickup, .. } = undone
  marked_by = undone.marked_by.map(marker_id => Contact(db, addresses, marker_id))
  UndonePickup { id, day, author: Contact(db, addresses, author_id), pickup, marked_by }
}

// Who has handled a load. In a Ticket, a change of name would put decisions out of date.
pub data Trail { marked_by: Contact?, undos: List<UndonePickup> = [] }

pub fn trail(db: State, caller: Caller, addresses: Addresses, ticket: Ticket) -> Trail {
  load = access.load(db, caller, ticket.owner_id, ticket.id, :see_hay)
  undos = access.undos(db, caller, ticket.owner_id, ticket.id)
  Trail {
    marked_by: load.marked_by.map(marker_id => Contact(db, addresses, marker_id)),
    undos: undos.map(undone => UndonePickup(db, addresses, undone)),
  }
}

// ## For an owner, or the farm on their behalf

// Returns the load's id.
export mutation request(
  edit db: State,
  edit tx: Tx,
  owner_id: Text,
  bales: Bales,
  day: Date,
  note: Note,
) -> Text {
  access.writer(tx).permit(:order_loads, owner_id)
  season = db.season()
  check_request_day(day, season.today(tx.now), season.terms.ends_on)

  load = Load { season: db.season_number, bales, due_on: day, note, status: :waiting }
  add(edit db, edit tx, owner_id, load)
}

export mutation cancel(edit db: State, edit tx: Tx, seen: Seen<Ticket>) {
  load = seen_load(db, tx, seen, :order_loads)
  check_waiting(load)
  status: Status = if seen.value.owner_id == tx.user_id { :canceled } else { :canceled_by_farm }
  update(edit db, tx, seen, load, Load { ..load, status })
}

// ## For the farm

// With no `pickup`, the load left today as it was requested. The page can't say which day that is,
// since it may be days behind.
export mutation collect(edit db: State, edit tx: Tx, seen: Seen<Ticket>, pickup: Pickup?) {
  spec key = ((old db).season_number, seen.value.owner_id, seen.value.id)
  claim if succeeds {
    (old db).seasons.row(key.0) is some(season)
      and access.inside(db.loads.row(key))?.status is some(:collected(saved))
      and saved.day == (pickup?.day else season.today((old tx).now))
      and saved.bales == (pickup?.bales else seen.value.bales)
  }

  // The proofs of the rules go by the claims for what's in this row, and so need the rest of it.
  claim if succeeds {
    db.loads.row(key)?.owner == key.1
      and access.inside(db.loads.row(key)) is some(saved)
      and saved.season == key.0
      and saved.marked_by == (old tx).user_id
  }

  load = seen_load(db, tx, seen, :collect)
  check_waiting(load)
  today = db.season().today(tx.now)
  taken = pickup else Pickup { day: today, bales: load.bales }
  check_recent_day(taken.day, today)
  marking_id = tx.new_id()
  marked = Load { ..load, status: :collected(taken), marked_by: tx.user_id, marking_id }
  update(edit db, tx, seen, load, marked)
}

// Makes a load that was marked collected by mistake wait again. If it was marked as smaller than
// requested, its owner may have used the difference since, so it takes only what still fits.
export mutation undo(edit db: State, edit tx: Tx, seen: Seen<Ticket>) {
  load = seen_load(db, tx, seen, :collect)
  pickup = load.pickup() else fail calls.invalid("That load isn't marked collected.")
  Ticket { owner_id, id, .. } = seen.value
  reservation = access.reservation(db, access.writer(tx), owner_id, :collect)
  bales = min(load.bales, pickup.bales + reservation.unrequested())
  unmarked = Load { ..load, bales, status: :waiting, marked_by: none, marking_id: none }
  update(edit db, tx, seen, load, unmarked)

  day = db.season().today(tx.now)
  undone = Undo { id: tx.new_id(), day, author_id: tx.user_id, pickup, marked_by: load.marked_by }
  db.undos.insert((db.season_number, owner_id, id, load.revision), Private(owner_id, undone))
}

// Records a load for an owner who came without requesting one.
export mutation record(edit db: State, edit tx: Tx, owner_id: Text, pickup: Pickup) {
  claim if succeeds {
    any id: Text {
      db.loads.differs_only_at((old db).loads, (db.season_number, owner_id, id))
        and not (old db).loads.has((db.season_number, owner_id, id))
        and access.inside(db.loads.row((db.season_number, owner_id, id)))?.status
          == Status.collected(pickup)
    }
  }

  access.writer(tx).permit(:collect, owner_id)
  Pickup { day, bales } = pickup
  check_recent_day(day, db.season().today(tx.now))

  marking_id = tx.new_id()
  load = Load {
    season: db.season_number,
    bales,
    due_on: day,
    note: "",
    status: :collected(pickup),
    marked_by: tx.user_id,
    marking_id,
  }

  _ = add(edit db, edit tx, owner_id, load)
}

// ## Checks

fn seen_load(db: State, tx: Tx, seen: Seen<Ticket>, action: Action) -> Load {
  access.load(db, access.writer(tx), seen.value.owner_id, seen.value.id, action)
}

fn check_waiting(load: Load) {
  match load.status {
    :waiting => {}
    :collected(_) => fail calls.invalid("That load has already been collected.")
    :canceled | :canceled_by_farm => fail calls.invalid("That load has been canceled.")
  }
}

fn check_request_day(day: Date, today: Date, ends_on: Date) {
  claim succeeds == (today <= day <= ends_on)

  if today > ends_on { fail calls.invalid("The season has ended.") }
  if day < today { fail bad_day("That day has already passed.") }
  if day > ends_on { fail bad_day("That's after the season ends.") }
}

// This is long enough to copy in a winter's paper records, and still catches a mistyped year.
const max_months_ago = 6

pub fn check_recent_day(day: Date, today: Date, field: Str = "day") {
  // Without a claim here, a fresh search doesn't find the proof that `collect` keeps the
  // invariants.
  claim if succeeds { day <= today }

  if day > today {
    fail calls.invalid("That day hasn't come yet.", field: field)
  }

  if today.plus_months(-max_months_ago) is some(earliest) and day < earliest {
    fail calls.invalid("That's more than {max_months_ago} months ago.", field: field)
  }
}

fn bad_day(message: Str) -> calls.CallError { calls.invalid(message, field: "day") }

// ## Saving a load, along with its reservation's totals

fn add(edit db: State, edit tx: Tx, owner_id: Str, load: Load) -> Text {
  access.writer(tx).check_room(:load, db.loads.count_under((db.season_number, owner_id)))
  draw(edit db, tx, owner_id, load.requested(), load.collected())
  id = tx.new_id()
  db.loads.insert((db.season_number, owner_id, id), Private(owner_id, load))
  id
}

fn update(edit db: State, tx: Tx, seen: Seen<Ticket>, load: Load, take changed: Load) {
  Ticket { owner_id, id, .. } = seen.value
  seen.check_unchanged(Ticket(owner_id, id, load))

  changed.revision += 1
  requested = changed.requested() - load.requested()
  collected = changed.collected() - load.collected()
  draw(edit db, tx, owner_id, requested, collected)
  db.loads.put((db.season_number, owner_id, id), Private(owner_id, changed))
}

fn draw(edit db: State, tx: Tx, owner_id: Str, requested: Int, collected: Int) {
  // The proofs of the totals go by these claims, and without them the search gives up on `undo`.
  spec key = ((old db).season_number, Text(owner_id))
  spec was = access.inside((old db).reservations.row(key)) else Reservation { season: key.0 }
  claim identical(db, State { ..old db, reservations: db.reservations })
  claim db.reservations.differs_only_at((old db).reservations, key)
  claim if succeeds {
    was.season == key.0 and db.reservations.row(key)?.owner == owner_id
  }

  claim if succeeds {
    access.inside(db.reservations.row(key)) is some(saved)
      and saved.season == was.season
      and saved.reserved == was.reserved
      and saved.requested == was.requested + requested
      and saved.collected == was.collected + collected
  }

  var reservation = access.reservation(db, access.writer(tx), owner_id, :order_loads)
  reservation.draw(requested, collected)
  db.reservations.put((db.season_number, owner_id), Private(owner_id, reservation))
}
