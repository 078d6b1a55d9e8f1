import calls { Edit }
import csv
import test_tabs
import server/scenarios { anonymous }
import ./loads { collecting, recording, requesting }
import ./main { play }
import ./reservations { owner_with }
import ./seasons { open_farm }
import ./account

test "the farm downloads what was collected, and nobody else can" with scenarios {
  play(() => {
    (farmer, ann, bo) = (open_farm(200), owner_with("ann", 60), owner_with("bo", 50))
    _ = ann.send(requesting(ann, 20, note: "=1+1"))
    farmer.send(collecting(ann, bales: 18))
    farmer.send(recording(bo, 5, "2027-02-01"))
    _ = bo.send(requesting(bo, 7))

    expect farmer.get("/loads.csv").body.replace("\"", "").lines() == [
      "Collected on,Owner,Bales,Note,Email",
      "2027-02-01,bo,5,,bo@example.com",
      "2027-03-01,ann,18,'=1+1,ann@example.com",
    ]
    expect ann.get("/loads.csv").status() == 403 and anonymous().get("/loads.csv").status() == 401
  })
}

test "the order book links to the download" with scenarios, test_tabs {
  play(() => {
    // A test's tab doesn't follow a link to a file on the server, so this fetches it.
    farmer = open_farm(200)
    link = farmer.open_tab("/owners").attribute("Download collected loads", "href") else never
    expect farmer.get(link).header("content-disposition").contains("collected-loads.csv")
  })
}

test "the download tells apart two owners who have the same name" with scenarios {
  play(() => {
    (farmer, ann, bo) = (open_farm(200), owner_with("ann", 60), owner_with("bo", 50))
    for owner in [copy ann, copy bo] { farmer.send(recording(owner, 20, "2027-03-01")) }
    _ = bo.send(Server.account.rename(Edit.of("bo", "ann")))

    lines = farmer.get("/loads.csv").body.lines()
    expect lines.size == 3 and lines[1] != lines[2]
  })
}

// Each of these tries to pass for someone else, or to break out of its cell.
const aliases: [Str] = ["ann", "bo", "Farmer", "ann@example.com", "=A1", "bo\",\"ann", "bo\nann"]

type Alias = Int where 0 <= it < aliases.size
type Truckload = Int where 1 <= it <= 9
type Event = collect(Truckload) | rename(Alias)

fn billed_to(address: Str, sheet: Str) -> Int {
  var rows = csv.named_reader(sheet.strip_prefix("\u{feff}") else sheet, ','), bales = 0
  while rows.next() {
    if rows.get("Email") == address { bales += rows.get("Bales")?.to_int() else never }
  }

  bales
}

test "whatever owners call themselves, each is billed for just what they collected" (
  events: List<(Bool, Event)>,
) with scenarios {
  set_time_limit(5m)
  play(() => {
    (farmer, names) = (open_farm(20_000), ["ann", "bo"])
    owners = names.map(name => owner_with(name, 10_000))
    var collected = [0, 0]
    for (is_ann, event) in events {
      who = if is_ann { 0 } else { 1 }
      match event {
        :collect(bales) => {
          farmer.send(recording(owners[who], bales, "2027-03-01"))
          collected[who] += bales
        }
        :rename(alias) => {
          name = owners[who].send(Server.account.me()).name
          _ = owners[who].send(Server.account.rename(Edit.of(name, aliases[alias])))
        }
      }
    }

    sheet = farmer.get("/loads.csv").body
    for who, name in names {
      expect billed_to("{name}@example.com", sheet) == collected[who]
    }
  })
}
