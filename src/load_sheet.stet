// A season's collected loads as a spreadsheet, for the farm to bill from.
import csv
import error
import server/backend { User }
import server/http { Request }
import server/sheets
import ./access { Caller }
import ./account
import ./records { Pickup }
import ./state { database, State }

pub fn download_latest(user: User, request: Request) -> http.Response {
  download(user, request, none)
}

pub fn download_season(user: User, request: Request, number: Int) -> http.Response {
  download(user, request, number)
}

pub data Line { load_id: Text, pickup: Pickup, owner_id: Text, owner: Text, note: Text }
pub data Contents { file_name: Text, collected: List<Line> }

// Gives the latest season's if `number` is none, and none if no season has that number.
pub fn contents(user: User, db: State, number: Int?) -> Contents? {
  collected = collected_by_day(db, access.viewer(user), number else db.season_number)
  asked_for = number else return Contents { file_name: "collected-loads.csv", collected }
  season = try db.seasons.get(asked_for)
  Contents { file_name: "collected-loads-{season.terms.ends_on}.csv", collected }
}

fn collected_by_day(db: State, caller: Caller, season: Int) -> List<Line> {
  var found = List<Line>()
  for owner_id, _ in access.all_reservations(db, caller, season) {
    owner = account.name_of(db, owner_id)
    for load_id, load in access.loads(db, caller, season, owner_id) {
      pickup = load.pickup() else continue
      found.push(Line { load_id, pickup, owner_id, owner, note: load.note })
    }
  }

  found.sort_by(line => (line.pickup.day, line.load_id[..]))
  found
}

fn download(user: User, request: Request, number: Int?) -> http.Response {
  found = database.read(request, db => {
    // This only fails if the user may not see the book.
    contents(user, db, number) catch _ { fail error.forbidden(code: "farm_only") }
  }) else fail error.not_found()

  // Owners choose their own names, so only the address says whom to bill. These are read after the
  // loads, so that they include anyone who has just been invited.
  addresses = access.addresses(user)

  var sheet = csv.Writer.for_people(',', [:general, :words, :general, :words, :words])
  sheet.write_row(["Collected on", "Owner", "Bales", "Note", "Email"])
  for line in found.collected {
    // Earlier builds let an invitation be withdrawn once its season was put away, which took the
    // name and the address with it. That mustn't cost the farm the rest of the sheet.
    email = addresses.of(line.owner_id) else ""
    sheet.write_row(["{line.pickup.day}", line.owner, "{line.pickup.bales}", line.note, email])
  }

  sheets.download(found.file_name, sheet)
}
