// Opening a season, and what everyone may know about it.
import calls { Edit }
import time { Date }
import tzdata
import server/backend { Now, Tx, User }
import ../share/counts { Bales }
import ./access
import ./barn
import ./records { Season, Terms }
import ./state { State }

pub data Overview { number: Int, terms: Terms, today: Date, has_ended: Bool, free: Int }

// Gives none until the farmer opens the first season.
export query current(_: User, db: State, now: Now) -> Overview? {
  season = try db.seasons.get(db.season_number)
  Overview {
    number: db.season_number,
    terms: season.terms,
    today: season.today(now),
    has_ended: season.has_ended(now),
    free: season.free(),
  }
}

export mutation open(edit db: State, edit tx: Tx, zone: Text, bales: Bales, terms: Terms) {
  access.writer(tx).permit(:run_barn)
  if tzdata.load(zone) is none {
    fail calls.invalid("Your device's time zone isn't a known one.")
  }

  if db.seasons.get(db.season_number) is some(previous) and not previous.has_ended(tx.now) {
    fail calls.invalid("A season is already open.")
  }

  reservations = access.all_reservations(db, access.writer(tx), db.season_number)
  if reservations.any((_, last) => last.requested > 0) {
    fail calls.invalid("Some loads are still waiting. Mark them collected or cancel them first.")
  }

  season = Season { terms, zone }
  check_end(terms.ends_on, season.today(tx.now))
  db.season_number += 1
  db.seasons.insert(db.season_number, season)
  barn.restock(edit db, edit tx, bales, "Opening count")
}

// `number` keeps a form that was left open since last season from changing this one.
export mutation set_terms(edit db: State, edit tx: Tx, number: Int, change: Edit<Terms>) -> Terms {
  access.writer(tx).permit(:run_barn)
  var season = db.season()
  if number != db.season_number { fail calls.invalid("A new season has been opened since.") }

  terms = change.over(season.terms)
  if terms.ends_on != season.terms.ends_on { check_end(terms.ends_on, season.today(tx.now)) }
  season.terms = terms
  db.seasons.put(number, season)
  terms
}

// This catches a mistyped year, which would have every owner told to reserve far too much.
const max_months = 18

fn check_end(ends_on: Date, today: Date) {
  if ends_on < today {
    fail calls.invalid("That day has already passed.", field: "ends_on")
  }

  if today.plus_months(max_months) is some(latest) and ends_on > latest {
    fail calls.invalid("Choose a day within the next {max_months} months.", field: "ends_on")
  }
}
