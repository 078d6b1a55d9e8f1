// This season's collected loads as a spreadsheet, for the farm to bill from.
import csv
import error
import server/backend { User }
import server/http { Request }
import server/sheets
import ./access
import ./order_book
import ./state { database }

pub fn download(user: User, request: Request) -> http.Response {
  database.read(request, db => {
    // This only fails if the user may not see the book.
    everyones = order_book.standing_loads(db, access.viewer(user)) catch _ {
      fail error.forbidden(code: "farm_only")
    }

    var sheet = csv.Writer.for_people(',', [:general, :words, :general, :words])
    sheet.write_row(["Collected on", "Owner", "Bales", "Note"])
    for listed in everyones {
      load = listed.load
      if load.status is :collected(_) {
        sheet.write_row(["{load.day}", listed.owner, "{load.bales}", load.note])
      }
    }

    sheets.download("collected-loads.csv", sheet)
  })
}
