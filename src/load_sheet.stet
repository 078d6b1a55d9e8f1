// A season's collected loads as a spreadsheet, for the farm to bill from.
import csv
import error
import server/backend { User }
import server/http { Request }
import server/sheets
import ./access { Caller }
import ./account
import ./loads { Ticket }
import ./state { database, State }

pub fn download_latest(user: User, request: Request) -> http.Response {
  download(user, request, none)
}

pub fn download_season(user: User, request: Request, number: Int) -> http.Response {
  download(user, request, number)
}

// Each load comes with its owner's name.
pub data Contents { file_name: Text, collected: List<(Text, Ticket)> }

// Gives the latest season's if `number` is none, and none if no season has that number.
pub fn contents(user: User, db: State, number: Int?) -> Contents? {
  var collected = List<(Text, Ticket)>()
  for load in take collected_by_day(db, access.viewer(user), number else db.season_number) {
    collected.push((account.name_of(db, load.owner_id), load))
  }

  asked_for = number else return Contents { file_name: "collected-loads.csv", collected }
  season = try db.seasons.get(asked_for)
  Contents { file_name: "collected-loads-{season.terms.ends_on}.csv", collected }
}

fn collected_by_day(db: State, caller: Caller, season: Int) -> List<Ticket> {
  var found = List<Ticket>()
  for owner_id, _ in access.all_reservations(db, caller, season) {
    for id, load in access.loads(db, caller, season, owner_id) {
      if load.status is :collected(_) { found.push(Ticket(owner_id, id, load)) }
    }
  }

  found.sort_by(load => (load.day, load.id[..]))
  found
}

fn download(user: User, request: Request, number: Int?) -> http.Response {
  found = database.read(request, db => {
    // This only fails if the user may not see the book.
    contents(user, db, number) catch _ { fail error.forbidden(code: "farm_only") }
  }) else fail error.not_found()

  // Owners choose their own names, so only the address says whom to bill. These are read after the
  // loads, so that they include anyone who has just been invited.
  addresses = access.addresses(user)

  var sheet = csv.Writer.for_people(',', [:general, :words, :general, :words, :words])
  sheet.write_row(["Collected on", "Owner", "Bales", "Note", "Email"])
  for (owner, load) in found.collected {
    // Earlier builds let an invitation be withdrawn once its season was put away, which took the
    // name and the address with it. That mustn't cost the farm the rest of the sheet.
    email = addresses.of(load.owner_id) else ""
    sheet.write_row(["{load.day}", owner, "{load.bales}", load.note, email])
  }

  sheets.download(found.file_name, sheet)
}
