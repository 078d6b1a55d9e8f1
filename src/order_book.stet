// What the farm sees of all its owners at once.
import time { Date }
import server/backend { Now, User }
import server/http { Request }
import ../share/basis { basis_of }
import ./access { Addresses, Caller }
import ./account { Contact }
import ./forecast { Forecast }
import ./forecasting
import ./loads { Ticket, UndonePickup }
import ./plan_forecast { PlanForecast }
import ./state { database, State }

pub data Entry {
  id: Text,
  owner: Contact,
  reserved: Int,
  collected: Int,
  requested: Int,
  unrequested: Int,
  forecast: Forecast?,  // by the loads, and only for an owner who has no plan
  by_plan: PlanForecast?,
}

export query entries(user: User, request: Request, now: Now) -> List<Entry> {
  addresses = access.addresses(user)
  database.read(request, db => read_entries(user, db, addresses, now))
}

pub fn read_entries(user: User, db: State, addresses: Addresses, now: Now) -> List<Entry> {
  caller = access.viewer(user)
  access.all_reservations(db, caller, db.season_number).map((id, reservation) => {
    basis = basis_of(
      forecasting.by_plan(db, caller, id, now),
      () => forecasting.by_loads(db, caller, id, now),
    )

    Entry {
      id,
      owner: Contact(db, addresses, id),
      reserved: reservation.reserved,
      collected: reservation.collected,
      requested: reservation.requested,
      unrequested: reservation.unrequested(),
      forecast: if basis is :loads(it) { it } else { none },
      by_plan: if basis is :plan(it) { it } else { none },
    }
  })
}

pub data EarlierSeason { key number: Int, ends_on: Date }

// The newest comes first.
export query earlier_seasons(user: User, db: State) -> List<EarlierSeason> {
  access.viewer(user).permit(:see_book)
  db.seasons.all().before(db.season_number).reversed().map(row => {
    EarlierSeason { number: row.key(), ends_on: row.value().terms.ends_on }
  })
}

// ## Pickups

pub data OwnersLoad { owner: Contact, load: Ticket, marked_by: Contact? = none }
pub data OwnersUndo { owner_id: Text, owner: Contact, undo: UndonePickup }
pub data LowOwner { key id: Text, owner: Contact, next_load_by: Date }

// `running_low` and `waiting` have the soonest first, and the others have the latest to be
// marked or undone first.
pub data Pickups {
  running_low: List<LowOwner>,
  waiting: List<OwnersLoad>,
  collected: List<OwnersLoad>,
  undone: List<OwnersUndo>,
}

// Older loads are on each owner's screen.
const max_collected = 15

export query pickups(user: User, request: Request, now: Now) -> Pickups {
  addresses = access.addresses(user)
  database.read(request, db => read_pickups(user, db, addresses, now))
}

pub fn read_pickups(user: User, db: State, addresses: Addresses, now: Now) -> Pickups {
  caller = access.viewer(user)
  var standing = standing_loads(db, caller)
  standing.waiting.sort_by(load => (load.day, load.id[..]))
  var waiting = List<OwnersLoad>()
  for load in take standing.waiting {
    waiting.push(OwnersLoad { owner: Contact(db, addresses, load.owner_id), load })
  }

  collected = last_marked(take standing.collected).map(it => OwnersLoad {
    owner: Contact(db, addresses, it.load.owner_id),
    load: it.load,
    marked_by: it.marker_id.map(id => Contact(db, addresses, id)),
  })

  undone = access.all_undos(db, caller).map(((owner_id, undo)) => OwnersUndo {
    owner_id,
    owner: Contact(db, addresses, owner_id),
    undo: UndonePickup(db, addresses, undo),
  })

  Pickups { running_low: running_low(db, caller, addresses, now), waiting, collected, undone }
}

data CollectedLoad { load: Ticket, marking_order: Text, marker_id: Text? }

// Neither list is in any order.
data StandingLoads { waiting: List<Ticket> = [], collected: List<CollectedLoad> = [] }

// Everyone's waiting and collected loads this season. Canceled ones take no hay, so with enough
// accounts there could be more of them than a request can hold.
fn standing_loads(db: State, caller: Caller) -> StandingLoads {
  var found = StandingLoads {}
  for owner_id, _ in access.all_reservations(db, caller, db.season_number) {
    for id, saved in take access.loads(db, caller, db.season_number, owner_id) {
      match saved.status {
        :waiting => found.waiting.push(Ticket(owner_id, id, saved))
        :collected(_) => found.collected.push(CollectedLoad {
          load: Ticket(owner_id, id, saved),
          marking_order: saved.marking_order(),
          marker_id: take saved.marked_by,
        })
        :canceled | :canceled_by_farm => {}
      }
    }
  }

  found
}

// The last to be marked comes first. Those that an earlier build marked go by their days, and then
// by when they were entered.
fn last_marked(take collected: List<CollectedLoad>) -> List<CollectedLoad> {
  collected.sort_by(it => (it.marking_order[..], it.load.day, it.load.id[..]))
  collected.reverse()
  collected.truncate(max_collected)
  collected
}

// An owner is running low if their next load is needed within this many days after today.
const low_days = 6

fn running_low(db: State, caller: Caller, addresses: Addresses, now: Moment) -> List<LowOwner> {
  var found = List<LowOwner>()
  for id, _ in access.all_reservations(db, caller, db.season_number) {
    next_load_by = forecasting.by_plan(db, caller, id, now)?.next_load_by else continue
    if time.days_between(db.season().today(now), next_load_by) <= low_days {
      found.push(LowOwner { id, owner: Contact(db, addresses, id), next_load_by })
    }
  }

  found.sorted_by(low => (low.next_load_by, low.owner.email?.lower_ascii() else ""))
}
