// What the farm sees of all its owners at once.
import server/backend { User }
import ./access
import ./account
import ./loads { Ticket }
import ./state { State }

pub data OwnersLoad { owner: Text, load: Ticket }

// `waiting` has the soonest first, and `collected` has the latest first.
pub data Pickups { waiting: List<OwnersLoad> = [], collected: List<OwnersLoad> = [] }

// Older loads are on each owner's screen.
const max_collected = 15

export query pickups(user: User, db: State) -> Pickups {
  caller = access.viewer(user)
  var found = Pickups {}
  for owner_id, _ in access.all_reservations(db, caller) {
    owner = account.name_of(db, owner_id)
    for load in loads.tickets(db, caller, owner_id) {
      if load.status is :waiting { found.waiting.push(OwnersLoad { owner, load }) }
      if load.status is :collected(_) { found.collected.push(OwnersLoad { owner, load }) }
    }
  }

  found.waiting.sort_by(it => (it.load.day, it.load.id[..]))
  found.collected.sort_by(it => (it.load.day, it.load.id[..]))
  found.collected.reverse()
  found.collected.truncate(max_collected)
  found
}
