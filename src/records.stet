// The rows that the server saves. A form shows the message that follows each `where`.
import calls
import time { Date }
import tzdata
import ../share/counts { Count, max_bales }

pub type UserName = Text
  where not it.is_blank() and it.char_count() <= 100, "Enter a name of up to 100 characters."

pub type Note = Text where it.char_count() <= 500, "Keep this to 500 characters."

// ## Seasons

// `notice` is what the farm tells every owner, such as its pickup hours.
pub data Terms { ends_on: Date, notice: Note }

// `stocked` is all the hay that the farmer has put in the barn, less any that they've taken out.
pub data Season { terms: Terms, zone: Text, stocked: Count = 0 }

// The date at the farm, which in the evening is often not the date in UTC.
pub fn Season.today(self, now: Moment) -> Date {
  farm_zone = tzdata.load(@zone) else panic("the zone was checked when the season was opened")
  farm_zone.to_local(now).date
}

pub fn Season.has_ended(self, now: Moment) -> Bool { @today(now) > @terms.ends_on }

// Puts bales in the barn, or takes them out if `change` is negative.
pub fn Season.restock(edit self, change: Int) {
  if change < -@stocked { fail bad_count("The barn only holds {@stocked}.") }
  if change > max_bales - @stocked { fail bad_count("That's more than any barn holds.") }
  @stocked += change
}

// A line in the barn's log.
pub data StockEntry { season: Int, day: Date, change: Int, note: Note, author_id: Text }

fn bad_count(message: Str) -> calls.CallError { calls.invalid(message, field: "bales") }
