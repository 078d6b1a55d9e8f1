// All that an owner's screen shows of their hay.
import time { Date }
import server/backend { Now, User }
import ./access { Addresses }
import ./account { Contact }
import ./forecast { Forecast }
import ./forecasting
import ./loads { Ticket, Trail }
import ./plan_forecast { PlanForecast }
import ./plans { Planning }
import ./reservations { Holding }
import ./state { State }

// `farmer` is the name of whoever made the change, unless the owner did.
pub data HistoryEntry { day: Date, change: Int, farmer: Text? }

pub data Statement {
  holding: Holding,
  owner: Contact,
  collected: Int,
  requested: Int,
  unrequested: Int,
  history: List<HistoryEntry>,
  loads: List<Ticket>,
  trails: Map<Text, Trail>,  // by load id
  planning: Planning,
  forecast: Forecast?,  // by the loads. If there's one by the plan, this only gives their pace.
  by_plan: PlanForecast?,
  may_change: Bool,
  may_collect: Bool,
}

pub fn read_statement(
  user: User,
  db: State,
  addresses: Addresses,
  now: Now,
  owner_id: Text?,
) -> Statement {
  (caller, id) = (access.viewer(user), owner_id else user.id)
  reservation = access.reservation(db, caller, id, :see_hay)
  history = access.history(db, caller, id).map(entry => HistoryEntry {
    day: entry.day,
    change: entry.change,
    farmer: if entry.author_id == id { none } else { account.name_of(db, entry.author_id) },
  })

  tickets = loads.tickets(db, caller, id)
  Statement {
    holding: Holding(id, reservation),
    owner: Contact(db, addresses, id),
    collected: reservation.collected,
    requested: reservation.requested,
    unrequested: reservation.unrequested(),
    history,
    loads: tickets,
    trails: Map.of(tickets, ticket => (ticket.id, loads.trail(db, caller, addresses, ticket))),
    planning: plans.planning(db, caller, addresses, id),
    forecast: forecasting.by_loads(db, caller, id, now),
    by_plan: forecasting.by_plan(db, caller, id, now),
    may_change: caller.may(:change_reservation, id),
    may_collect: caller.may(:collect, id),
  }
}
