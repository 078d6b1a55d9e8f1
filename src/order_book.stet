// What the farm sees of all its owners at once.
import server/backend { Now, User }
import ./access { Caller }
import ./account
import ./forecast { Forecast }
import ./loads { Ticket }
import ./reservations
import ./state { State }

pub data Entry {
  id: Text,
  owner: Text,
  reserved: Int,
  collected: Int,
  requested: Int,
  unrequested: Int,
  forecast: Forecast?,
}

export query entries(user: User, db: State, now: Now) -> List<Entry> {
  caller = access.viewer(user)
  access.all_reservations(db, caller).map((id, reservation) => Entry {
    id,
    owner: account.name_of(db, id),
    reserved: reservation.reserved,
    collected: reservation.collected,
    requested: reservation.requested,
    unrequested: reservation.unrequested(),
    forecast: reservations.forecast_for(db, caller, id, now),
  })
}

pub data OwnersLoad { owner: Text, load: Ticket }

// Everyone's waiting and collected loads this season, from the earliest day to the latest. Canceled
// ones take no hay, so with enough accounts there could be more of them than a request can hold.
pub fn standing_loads(db: State, caller: Caller) -> List<OwnersLoad> {
  var found = List<OwnersLoad>()
  for owner_id, _ in access.all_reservations(db, caller) {
    owner = account.name_of(db, owner_id)
    for load in loads.tickets(db, caller, owner_id) {
      if load.status is :waiting | :collected(_) { found.push(OwnersLoad { owner, load }) }
    }
  }

  found.sort_by(it => (it.load.day, it.load.id[..]))
  found
}

// `waiting` has the soonest first, and `collected` has the latest first.
pub data Pickups { waiting: List<OwnersLoad>, collected: List<OwnersLoad> }

// Older loads are on each owner's screen.
const max_collected = 15

export query pickups(user: User, db: State) -> Pickups {
  listed = standing_loads(db, access.viewer(user))
  var collected = listed.filter(it => it.load.status is :collected(_)).reversed()
  collected.truncate(max_collected)
  Pickups { waiting: listed.filter(it => it.load.status is :waiting), collected }
}
