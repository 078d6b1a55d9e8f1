// What the farm sees of all its owners at once.
import time { Date }
import server/backend { Now, User }
import ./access { Caller }
import ./account
import ./forecast { Forecast }
import ./loads { Ticket, UndonePickup }
import ./reservations
import ./state { State }

pub data Entry {
  id: Text,
  owner: Text,
  reserved: Int,
  collected: Int,
  requested: Int,
  unrequested: Int,
  forecast: Forecast?,
}

export query entries(user: User, db: State, now: Now) -> List<Entry> {
  caller = access.viewer(user)
  access.all_reservations(db, caller, db.season_number).map((id, reservation) => Entry {
    id,
    owner: account.name_of(db, id),
    reserved: reservation.reserved,
    collected: reservation.collected,
    requested: reservation.requested,
    unrequested: reservation.unrequested(),
    forecast: reservations.forecast_for(db, caller, id, now),
  })
}

pub data EarlierSeason { key number: Int, ends_on: Date }

// The newest comes first.
export query earlier_seasons(user: User, db: State) -> List<EarlierSeason> {
  access.viewer(user).permit(:see_book)
  db.seasons.all().before(db.season_number).reversed().map(row => {
    EarlierSeason { number: row.key(), ends_on: row.value().terms.ends_on }
  })
}

pub data OwnersLoad { owner: Text, load: Ticket }

// Everyone's waiting and collected loads in a season, from the earliest day to the latest. Canceled
// ones take no hay, so with enough accounts there could be more of them than a request can hold.
pub fn standing_loads(db: State, caller: Caller, season: Int) -> List<OwnersLoad> {
  var found = List<OwnersLoad>()
  for owner_id, _ in access.all_reservations(db, caller, season) {
    owner = account.name_of(db, owner_id)
    for load in loads.tickets(db, caller, season, owner_id) {
      if load.status is :waiting | :collected(_) { found.push(OwnersLoad { owner, load }) }
    }
  }

  found.sort_by(it => (it.load.day, it.load.id[..]))
  found
}

pub data CollectedLoad { owner: Text, load: Ticket, marked_by: Text? }
pub data OwnersUndo { owner_id: Text, owner: Text, undo: UndonePickup }

// `waiting` has the soonest first, and the others have the latest first.
pub data Pickups {
  waiting: List<OwnersLoad>,
  collected: List<CollectedLoad>,
  undone: List<OwnersUndo>,
}

// Older loads are on each owner's screen.
const max_collected = 15

export query pickups(user: User, db: State) -> Pickups {
  caller = access.viewer(user)
  listed = standing_loads(db, caller, db.season_number)
  var latest = listed.filter(it => it.load.status is :collected(_)).reversed()
  latest.truncate(max_collected)
  collected = latest.map(it => CollectedLoad {
    owner: it.owner,
    load: it.load,
    marked_by: loads.trail(db, caller, it.load).marked_by,
  })

  undone = access.all_undos(db, caller).map(((owner_id, undo)) => {
    OwnersUndo { owner_id, owner: account.name_of(db, owner_id), undo: UndonePickup(db, undo) }
  })

  Pickups { waiting: listed.filter(it => it.load.status is :waiting), collected, undone }
}
