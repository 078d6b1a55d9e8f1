// This season's collected loads as a spreadsheet, for the farm to bill from.
import csv
import error
import server/backend { User }
import server/http { Request }
import server/sheets
import ./access
import ./order_book
import ./state { database }

pub fn download(user: User, request: Request) -> http.Response {
  everyones = database.read(request, db => {
    // This only fails if the user may not see the book.
    order_book.standing_loads(db, access.viewer(user)) catch _ {
      fail error.forbidden(code: "farm_only")
    }
  })

  // Owners choose their own names, so only the address says whom to bill. These are read after the
  // loads, so that they include anyone who has just been invited.
  accounts = database.members()

  var sheet = csv.Writer.for_people(',', [:general, :words, :general, :words, :words])
  sheet.write_row(["Collected on", "Owner", "Bales", "Note", "Email"])
  for listed in everyones {
    load = listed.load
    if load.status is :collected(_) {
      email = accounts.get(load.owner_id)?.name else panic("an owner's account is never removed")
      sheet.write_row(["{load.day}", listed.owner, "{load.bales}", load.note, email])
    }
  }

  sheets.download("collected-loads.csv", sheet)
}
