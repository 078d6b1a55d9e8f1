// The rows that the server saves. A form shows the message that follows each `where`.
import calls
import time { Date }
import tzdata
import ../share/counts { Bales, Count, Difference, max_bales }

pub type UserName = Text
  where not it.is_blank() and it.char_count() <= 100, "Enter a name of up to 100 characters."

pub type Note = Text where it.char_count() <= 500, "Keep this to 500 characters."

// What someone found in a barn or a loft.
pub type Counted = Int
  where 0 <= it <= max_bales, "Enter a whole number of bales from 0 to 1,000,000."

// ## Seasons

// `notice` is what the farm tells every owner, such as its pickup hours.
pub data Terms { ends_on: Date, notice: Note }

// `stocked` is all the hay that the farmer has put in the barn, less any that they've taken out.
// `reserved` is the sum of the reservations. Each includes the bales that have been collected, so
// the `where` says that uncollected reservations never add up to more than the barn holds.
pub data Season { terms: Terms, zone: Text, stocked: Count = 0, reserved: Count = 0 }
  where reserved <= stocked

pub fn Season.free(self) -> Count { @stocked - @reserved }

// The date at the farm, which in the evening is often not the date in UTC.
pub fn Season.today(self, now: Moment) -> Date {
  // A caller's proof goes by this claim, and so doesn't spend its search on time zones.
  claim tzdata.load(@zone) is not none

  farm_zone = tzdata.load(@zone) else panic("the zone was checked when the season was opened")
  farm_zone.to_local(now).date
}

pub fn Season.has_ended(self, now: Moment) -> Bool { @today(now) > @terms.ends_on }

// Puts bales in the barn, or takes them out if `change` is negative.
pub fn Season.restock(edit self, change: Int) {
  claim never panics
  claim succeeds == (old @reserved <= old @stocked + change <= max_bales)

  if change < -@free() {
    fail bad_count("You can take out at most {@free().with_commas()}. The rest are reserved.")
  }

  if change > max_bales - @stocked { fail bad_count("That's more than any barn holds.") }
  @stocked += change
}

// Makes the barn hold `bales`, now that `collected` have left it.
pub fn Season.recount(edit self, bales: Counted, collected: Int) {
  claim succeeds == (old @reserved <= bales + collected <= max_bales)

  owed = @reserved - collected
  if bales < owed {
    fail bad_count(
      "That's fewer than the {owed.with_commas()} reserved and not collected. "
        + "Release {(owed - bales).with_commas()} from owners' reservations first."
    )
  }

  if bales > max_bales - collected {
    fail bad_count(
      "With the {collected.with_commas()} collected, that's more than a season's stock may be. "
        + "Enter at most {(max_bales - collected).with_commas()}."
    )
  }

  @stocked = bales + collected
}

pub fn Season.set_aside(edit self, bales: Bales) {
  claim never panics
  claim succeeds == (old @reserved + bales <= @stocked)

  if @free() == 0 { fail bad_count("Every bale in the barn is reserved now.") }
  if bales > @free() {
    fail bad_count("The barn has only {@free().with_commas()} free now.")
  }

  @reserved += bales
}

// A line in the barn's log. `counted` is none unless it's a recount.
pub data StockEntry {
  season: Int,
  day: Date,
  change: Int,
  note: Note,
  author_id: Text,
  counted: Counted? = none,
}

// ## Reservations

// One owner's hay for a season. `requested` counts the bales in loads that are still waiting.
pub data Reservation {
  season: Int,
  reserved: Count = 0,
  requested: Count = 0,
  collected: Count = 0,
} where requested + collected <= reserved

pub fn Reservation.unrequested(self) -> Count { @reserved - @requested - @collected }

pub fn Reservation.release(edit self, bales: Bales) {
  claim never panics
  claim succeeds == (old @reserved - bales >= @requested + @collected)
  claim if succeeds { @reserved == old @reserved - bales }

  if bales > @unrequested() {
    most = @unrequested().with_commas()
    fail bad_count("Only bales that haven't been requested can be released. That leaves {most}.")
  }

  @reserved -= bales
}

// Changes the totals by as much as a load has changed.
pub fn Reservation.draw(edit self, requested: Difference, collected: Difference) {
  claim succeeds == (old @requested + requested + old @collected + collected <= @reserved)
  claim if succeeds {
    @requested == old @requested + requested and @collected == old @collected + collected
  }

  claim @season == old @season and @reserved == old @reserved

  excess = requested + collected - @unrequested()
  if excess > 0 {
    fail bad_count("That's {excess.with_noun("bale", "bales")} more than the reservation has left.")
  }

  self = Reservation {
    ..self,
    requested: @requested + requested,
    collected: @collected + collected,
  }
}

// A line in a reservation's history. `change` is negative for a release.
pub data Adjustment { season: Int, day: Date, change: Int, author_id: Text }

// ## Loads

// What left the barn and when, which may not be quite what was requested.
pub data Pickup { day: Date, bales: Bales }

pub type Status = waiting | collected(Pickup) | canceled | canceled_by_farm

// `revision` counts its changes, so that a late "Collected" can't cancel out a newer "Undo".
// `marked_by` is the id of whoever marked it collected. It's none unless the load is collected, and
// for a pickup that was marked before the book kept this. The same goes for `marking_id`, which is
// made at the marking, and so sorts among the ids of other markings, undos and recounts by time.
pub data Load {
  season: Int,
  bales: Bales,
  due_on: Date,
  note: Note,
  status: Status,
  revision: Int = 0,
  marked_by: Text? = none,
  marking_id: Text? = none,
}

pub fn Load.requested(self) -> Count {
  if @status is :waiting { @bales } else { 0 }
}

pub fn Load.pickup(self) -> Pickup? {
  if @status is :collected(pickup) { pickup } else { none }
}

// What was requested, of a load that's still in the barn.
pub data WaitingLoad { due_on: Date, bales: Bales }

pub fn Load.waiting(self) -> WaitingLoad? {
  if @status is :waiting { WaitingLoad { due_on: @due_on, bales: @bales } } else { none }
}

pub fn Load.collected(self) -> Count {
  if @status is :collected(pickup) { pickup.bales } else { 0 }
}

// The next two read the order of markings. They differ on one that an earlier build made, which has
// no id. All that's known of it is that it wasn't before its load was entered.

// Whether it's sure to have been marked after `event_id` was made. `load_id` is its own.
pub fn Load.was_marked_after(self, load_id: Text, event_id: Text) -> Bool {
  (@marking_id else load_id) > event_id
}

// Sorts markings by time. An earlier build's came before all the rest, and are in no known order.
pub fn Load.marking_order(self) -> Text { @marking_id else "" }

// A pickup that was taken back, by `author_id` on `day`. A later undo's id sorts after this one's.
pub data Undo { id: Text, day: Date, author_id: Text, pickup: Pickup, marked_by: Text? }

// ## Feeding plans

// Bales a week.
pub type Rate = Decimal(1)
  where 0 <= it <= 999.9, "Enter a number from 0 to 999.9, to one decimal place."

// The form tells its rows apart by `id`.
pub data RateChange { key id: u32, day: Date, rate: Rate }

pub type RateChanges = List<RateChange> where it.size <= 12, "A plan can have at most 12 changes."

// `at_home` was counted in the morning, before any pickup or feeding. `changes` are in any order.
pub data Plan { counted_on: Date, at_home: Counted, rate: Rate, changes: RateChanges }

// Each save has a new `revision`, so that a late request can't undo a newer one.
pub data SavedPlan { plan: Plan, author_id: Text, saved_on: Date, revision: Text }

fn bad_count(message: Str) -> calls.CallError { calls.invalid(message, field: "bales") }
