// Farms and owners that several tests start from. Their comments take it to be March 1, 2027, in a
// season that ends on April 30.
import server/private_rows { Private }
import server/scenarios { TestClient }
import ./account { joined }
import ./helpers { day, open_farm, owner_with, plan_of, recording, requesting, saving }
import ./people { invited }
import ./records { Load, Pickup, Reservation, Season, Terms }
import ./state { State }

// ## Farms

// Hal is a farmhand, and Ann and Bo are owners.
pub data Farm { farmer: TestClient, hal: TestClient, ann: TestClient, bo: TestClient }

// The barn has 880 bales, with 110 reserved and not collected. Bo has a load of 20 waiting.
pub fn midwinter() -> Farm {
  (farmer, (hal, _)) = (open_farm(1_000), invited("hal", :farmhand))
  (ann, bo) = (owner_with("ann", 130), owner_with("bo", 100))
  hal.send(recording(ann, 120, "2027-03-01"))
  _ = bo.send(requesting(bo, 20))
  Farm { farmer, hal, ann, bo }
}

// Ann has reserved 100 of the barn's 1,000, and has a load of 20 waiting for March 4. Bo has only
// joined.
pub fn expecting_ann() -> Farm {
  (farmer, (hal, _), ann) = (open_farm(1_000), invited("hal", :farmhand), owner_with("ann", 100))
  _ = ann.send(requesting(ann, 20, "2027-03-04"))
  Farm { farmer, hal, ann, bo: joined("bo") }
}

// No mutation can save a pickup with no marker now, so these are the rows that an earlier build
// left. Each is one of Ann's loads of 30 bales, by its id and the day that it was collected.
pub fn older_book(pickups: [(Str, Str)]) -> State {
  var db = State { season_number: 1 }
  terms = Terms { ends_on: day("2027-04-30"), notice: "" }
  db.seasons.insert(1, Season { terms, zone: "UTC" })
  for id in ["ann", "hal"] { db.names.insert(id, id) }

  total = 30 * pickups.size
  reservation = Reservation { season: 1, reserved: total, collected: total }
  db.reservations.insert((1, "ann"), Private("ann", reservation))
  for (id, on) in pickups {
    pickup = Pickup { day: day(on), bales: 30 }
    load = Load { season: 1, bales: 30, due_on: pickup.day, note: "", status: :collected(pickup) }
    db.loads.insert((1, "ann", id), Private("ann", load))
  }

  db
}

// ## Owners with no plan

// Returns an owner who has collected 60 bales and feeds one a day, and so needs 100.
pub fn feeding_one_a_day(farmer: TestClient, name: Str, reserved: Int) -> TestClient {
  owner = owner_with(name, reserved)
  farmer.send(recording(owner, 40, "2027-02-10"))
  farmer.send(recording(owner, 20, "2027-01-21"))
  owner
}

// Returns an owner who was feeding 14 bales a week, and hasn't come since January 11.
pub fn staying_away(farmer: TestClient, name: Str, reserved: Int) -> TestClient {
  owner = owner_with(name, reserved)
  for date in ["2027-01-01", "2027-01-11"] { farmer.send(recording(owner, 20, date)) }
  owner
}

// Returns an owner who has collected 150 of 160 bales, and only needs 45.
pub fn overstocked(farmer: TestClient, name: Str) -> TestClient {
  owner = owner_with(name, 160)
  farmer.send(recording(owner, 10, "2027-02-01"))
  farmer.send(recording(owner, 140, "2027-02-21"))
  owner
}

// Returns an owner who has reserved 130, and collected 120 on three Saturdays.
pub fn filling_the_loft(farmer: TestClient, name: Str) -> TestClient {
  owner = owner_with(name, 130)
  for date in ["06", "13", "20"] { farmer.send(recording(owner, 40, "2027-02-{date}")) }
  owner
}

// ## Owners with a plan

// Returns an owner who has this many bales at home today, and feeds 7 a week.
pub fn planner(name: Str, reserved: Int, at_home: Int) -> TestClient {
  owner = owner_with(name, reserved)
  _ = owner.send(saving(owner, plan_of("03-01", at_home, 7)))
  owner
}

// Returns an owner who has 22.5 bales at home, 15 of them from her newest load, and is 4 short.
pub fn counted_last_week(farmer: TestClient, name: Str) -> TestClient {
  owner = owner_with(name, 100)
  farmer.send(recording(owner, 20, "2027-02-19"))
  farmer.send(recording(owner, 15, "2027-02-22"))
  _ = owner.send(saving(owner, plan_of("02-22", 18, 10.5)))
  owner
}
