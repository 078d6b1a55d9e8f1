// A season's collected loads as a spreadsheet, for the farm to bill from.
import csv
import error
import server/backend { User }
import server/http { Request }
import server/sheets
import ./access
import ./order_book { OwnersLoad }
import ./state { database, State }

pub fn download_latest(user: User, request: Request) -> http.Response {
  download(user, request, none)
}

pub fn download_season(user: User, request: Request, number: Int) -> http.Response {
  download(user, request, number)
}

pub data Contents { file_name: Text, loads: List<OwnersLoad> }

// Gives the latest season's if `number` is none, and none if no season has that number.
pub fn contents(user: User, db: State, number: Int?) -> Contents? {
  loads = order_book.standing_loads(db, access.viewer(user), number else db.season_number)
  asked_for = number else return Contents { file_name: "collected-loads.csv", loads }
  season = try db.seasons.get(asked_for)
  Contents { file_name: "collected-loads-{season.terms.ends_on}.csv", loads }
}

fn download(user: User, request: Request, number: Int?) -> http.Response {
  found = database.read(request, db => {
    // This only fails if the user may not see the book.
    contents(user, db, number) catch _ { fail error.forbidden(code: "farm_only") }
  }) else fail error.not_found()

  // Owners choose their own names, so only the address says whom to bill. These are read after the
  // loads, so that they include anyone who has just been invited.
  accounts = database.members()

  var sheet = csv.Writer.for_people(',', [:general, :words, :general, :words, :words])
  sheet.write_row(["Collected on", "Owner", "Bales", "Note", "Email"])
  for listed in found.loads {
    load = listed.load
    if load.status is :collected(_) {
      // Earlier builds let an invitation be withdrawn once its season was put away, which took the
      // name and the address with it. That mustn't cost the farm the rest of the sheet.
      email = accounts.get(load.owner_id)?.name else ""
      sheet.write_row(["{load.day}", listed.owner, "{load.bales}", load.note, email])
    }
  }

  sheets.download(found.file_name, sheet)
}
