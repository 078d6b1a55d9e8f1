// Reserving a winter's bales, and releasing them for others.
import calls { Seen }
import time { Date }
import server/backend { Now, Tx, User }
import server/http { Request }
import server/private_rows { Private }
import ../share/counts { Bales }
import ./access { Addresses, Caller }
import ./account { Contact }
import ./forecast { Forecast }
import ./loads { Ticket, Trail }
import ./plan_forecast { PlanForecast }
import ./plans { Planning }
import ./records { Adjustment, Pickup, Reservation, Season }
import ./state { database, State }

// A reservation as someone saw it when they chose to change it. If it has changed since, they're
// refused, so that a surplus isn't released once by its owner and again by the farmer.
pub data Holding { season: Int, owner_id: Text, reserved: Int }

fn Holding.new(owner_id: Str, reservation: Reservation) -> Holding {
  Holding { season: reservation.season, owner_id, reserved: reservation.reserved }
}

// `farmer` is the name of whoever made the change, unless the owner did.
pub data HistoryEntry { day: Date, change: Int, farmer: Text? }

pub data Statement {
  holding: Holding,
  owner: Contact,
  collected: Int,
  requested: Int,
  unrequested: Int,
  history: List<HistoryEntry>,
  loads: List<Ticket>,
  trails: Map<Text, Trail>,  // by load id
  planning: Planning,
  forecast: Forecast?,  // by the loads. If there's one by the plan, this only gives their pace.
  by_plan: PlanForecast?,
  may_change: Bool,
  may_collect: Bool,
}

// Gives the user's own statement if `owner_id` is none.
export query statement(user: User, request: Request, now: Now, owner_id: Text?) -> Statement {
  addresses = access.addresses(user)
  database.read(request, db => read_statement(user, db, addresses, now, owner_id))
}

pub fn read_statement(
  user: User,
  db: State,
  addresses: Addresses,
  now: Now,
  owner_id: Text?,
) -> Statement {
  (caller, id) = (access.viewer(user), owner_id else user.id)
  reservation = access.reservation(db, caller, id, :see_hay)
  history = access.history(db, caller, id).map(entry => HistoryEntry {
    day: entry.day,
    change: entry.change,
    farmer: if entry.author_id == id { none } else { account.name_of(db, entry.author_id) },
  })

  tickets = loads.tickets(db, caller, db.season_number, id)
  Statement {
    holding: Holding(id, reservation),
    owner: Contact(db, addresses, id),
    collected: reservation.collected,
    requested: reservation.requested,
    unrequested: reservation.unrequested(),
    history,
    loads: tickets,
    trails: Map.of(tickets, ticket => (ticket.id, loads.trail(db, caller, addresses, ticket))),
    planning: plans.planning(db, caller, addresses, id),
    forecast: forecast_for(db, caller, id, now),
    by_plan: plan_forecast_for(db, caller, id, now),
    may_change: caller.may(:change_reservation, id),
    may_collect: caller.may(:collect, id),
  }
}

pub fn forecast_for(db: State, caller: Caller, owner_id: Str, now: Moment) -> Forecast? {
  season = try db.seasons.get(db.season_number)
  reservation = access.reservation(db, caller, owner_id, :see_hay)
  own_loads = access.loads(db, caller, db.season_number, owner_id)
  pickups = own_loads.values().filter_map(load => load.pickup())
  forecast.project(reservation.reserved, pickups, season.today(now), season.terms.ends_on)
}

pub fn plan_forecast_for(db: State, caller: Caller, owner_id: Str, now: Moment) -> PlanForecast? {
  saved = try access.plan(db, caller, owner_id, :see_hay)
  season = try db.seasons.get(db.season_number)
  reservation = access.reservation(db, caller, owner_id, :see_hay)
  own_loads = access.loads(db, caller, db.season_number, owner_id).values()
  plan_forecast.project(
    saved.plan,
    reservation.reserved - reservation.collected,
    pickups_since(db, caller, owner_id, saved.plan.counted_on).values(),
    own_loads.filter_map(load => load.planned_pickup()),
    season.today(now),
    season.terms.ends_on,
  )
}

// Hay at home outlasts its season, so this looks in every season's book. Each pickup is under its
// season and its load's id.
fn pickups_since(
  db: State,
  caller: Caller,
  owner_id: Str,
  first_day: Date,
) -> Map<(Int, Text), Pickup> {
  claim if succeeds {
    every key: (Int, Text) {
      result.get(key)
        == if 1 <= key.0 <= db.season_number {
          saved_pickup(db, owner_id, key, first_day)
        } else {
          none
        }
    }
  }

  var found = Map<(Int, Text), Pickup>()
  for season in 1..=db.season_number {
    invariant every key: (Int, Text) {
      found.get(key)
        == if 1 <= key.0 < season { saved_pickup(db, owner_id, key, first_day) } else { none }
    }

    own_loads = access.loads(db, caller, season, owner_id)
    for id, load in own_loads {
      invariant every key: (Int, Text) {
        found.get(key)
          == if 1 <= key.0 < season or (key.0 == season and not _rest.has(key.1)) {
            saved_pickup(db, owner_id, key, first_day)
          } else {
            none
          }
      }

      if load.pickup() is some(pickup) and pickup.day >= first_day { found[(season, id)] = pickup }
    }
  }

  found
}

spec fn saved_pickup(db: State, owner_id: Str, key: (Int, Text), first_day: Date) -> Pickup? {
  load = try access.inside(db.loads.row((key.0, Text(owner_id), key.1)))
  if load.status is :collected(pickup) and pickup.day >= first_day { pickup } else { none }
}

// Changes take effect one at a time, so of two owners who claim the same bales, the second is told
// what's left.
export mutation reserve(edit db: State, edit tx: Tx, seen: Seen<Holding>, bales: Bales) {
  var reservation = reservation_to_change(db, tx, seen), season = db.season()
  if season.has_ended(tx.now) { fail calls.invalid("The season has ended.") }

  season.set_aside(bales)
  reservation.reserved += bales
  save(edit db, edit tx, season, seen.value.owner_id, reservation, change: bales)
}

export mutation release(edit db: State, edit tx: Tx, seen: Seen<Holding>, bales: Bales) {
  var reservation = reservation_to_change(db, tx, seen), season = db.season()
  reservation.release(bales)
  season.reserved -= bales
  save(edit db, edit tx, season, seen.value.owner_id, reservation, change: -bales)
}

fn reservation_to_change(db: State, tx: Tx, seen: Seen<Holding>) -> Reservation {
  owner_id = seen.value.owner_id
  reservation = access.reservation(db, access.writer(tx), owner_id, :change_reservation)
  seen.check_unchanged(Holding(owner_id, reservation))
  reservation
}

fn save(
  edit db: State,
  edit tx: Tx,
  season: Season,
  owner_id: Str,
  reservation: Reservation,
  change: Int,
) {
  access.writer(tx).check_room(:change, db.adjustments.count_under((db.season_number, owner_id)))
  (number, day) = (db.season_number, season.today(tx.now))
  adjustment = Adjustment { season: number, day, change, author_id: tx.user_id }
  db.adjustments.insert((number, owner_id, tx.new_id()), Private(owner_id, adjustment))
  db.reservations.put((number, owner_id), Private(owner_id, reservation))
  db.seasons.put(number, season)
}
