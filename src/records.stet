// The rows that the server saves. A form shows the message that follows each `where`.
import time { Date }
import tzdata

pub type UserName = Text
  where not it.is_blank() and it.char_count() <= 100, "Enter a name of up to 100 characters."

pub type Note = Text where it.char_count() <= 500, "Keep this to 500 characters."

// ## Seasons

// `notice` is what the farm tells every owner, such as its pickup hours.
pub data Terms { ends_on: Date, notice: Note }

pub data Season { terms: Terms, zone: Text }

// The date at the farm, which in the evening is often not the date in UTC.
pub fn Season.today(self, now: Moment) -> Date {
  farm_zone = tzdata.load(@zone) else panic("the zone was checked when the season was opened")
  farm_zone.to_local(now).date
}

pub fn Season.has_ended(self, now: Moment) -> Bool { @today(now) > @terms.ends_on }
