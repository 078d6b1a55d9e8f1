// Finds an owner's figures in the book, for each of the two kinds of forecast. forecast.stet and
// plan_forecast.stet do the sums.
import time { Date }
import ./access { Caller }
import ./forecast { Forecast }
import ./plan_forecast { PlanForecast }
import ./records { Pickup }
import ./state { State }

pub fn by_loads(db: State, caller: Caller, owner_id: Str, now: Moment) -> Forecast? {
  season = try db.seasons.get(db.season_number)
  reservation = access.reservation(db, caller, owner_id, :see_hay)
  own_loads = access.loads(db, caller, db.season_number, owner_id)
  pickups = own_loads.values().filter_map(load => load.pickup())
  forecast.project(reservation.reserved, pickups, season.today(now), season.terms.ends_on)
}

pub fn by_plan(db: State, caller: Caller, owner_id: Str, now: Moment) -> PlanForecast? {
  saved = try access.plan(db, caller, owner_id, :see_hay)
  season = try db.seasons.get(db.season_number)
  reservation = access.reservation(db, caller, owner_id, :see_hay)
  own_loads = access.loads(db, caller, db.season_number, owner_id).values()
  plan_forecast.project(
    saved.plan,
    reservation.reserved - reservation.collected,
    pickups_since(db, caller, owner_id, saved.plan.counted_on).values(),
    own_loads.filter_map(load => load.waiting()),
    season.today(now),
    season.terms.ends_on,
  )
}

// Hay at home outlasts its season, so this looks in every season's book. Each pickup is under its
// season and its load's id.
fn pickups_since(
  db: State,
  caller: Caller,
  owner_id: Str,
  first_day: Date,
) -> Map<(Int, Text), Pickup> {
  claim if succeeds {
    every key: (Int, Text) {
      result.get(key)
        == if 1 <= key.0 <= db.season_number {
          saved_pickup(db, owner_id, key, first_day)
        } else {
          none
        }
    }
  }

  var found = Map<(Int, Text), Pickup>()
  for season in 1..=db.season_number {
    invariant every key: (Int, Text) {
      found.get(key)
        == if 1 <= key.0 < season { saved_pickup(db, owner_id, key, first_day) } else { none }
    }

    own_loads = access.loads(db, caller, season, owner_id)
    for id, load in own_loads {
      invariant every key: (Int, Text) {
        found.get(key)
          == if 1 <= key.0 < season or (key.0 == season and not _rest.has(key.1)) {
            saved_pickup(db, owner_id, key, first_day)
          } else {
            none
          }
      }

      if load.pickup() is some(pickup) and pickup.day >= first_day { found[(season, id)] = pickup }
    }
  }

  found
}

spec fn saved_pickup(db: State, owner_id: Str, key: (Int, Text), first_day: Date) -> Pickup? {
  load = try access.inside(db.loads.row((key.0, Text(owner_id), key.1)))
  if load.status is :collected(pickup) and pickup.day >= first_day { pickup } else { none }
}
