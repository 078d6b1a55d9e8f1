import csv
import test_tabs { BrowserTab, css }
import server/scenarios { anonymous, wait }
import ./account { joined }
import ./helpers {
  canceling, collecting, open_farm, owner_with, recording, rename, requesting, reserving, rows_of,
}
import ./main { play }
import ./people { invited }

test "the farm downloads what was collected, and nobody else can" with scenarios {
  play(() => {
    (farmer, ann, bo) = (open_farm(200), owner_with("ann", 60), owner_with("bo", 50))
    _ = ann.send(requesting(ann, 20, note: "=1+1"))
    farmer.send(collecting(ann, bales: 18))
    farmer.send(recording(bo, 5, "2027-02-01"))
    _ = bo.send(requesting(bo, 7))

    expect rows_of(farmer.get("/loads.csv")) == [
      "Collected on,Owner,Bales,Note,Email",
      "2027-02-01,bo,5,,bo@example.com",
      "2027-03-01,ann,18,'=1+1,ann@example.com",
    ]
    expect ann.get("/loads.csv").status() == 403 and anonymous().get("/loads.csv").status() == 401
  })
}

test "the order book links to the download" with scenarios, test_tabs {
  play(() => {
    // A test's tab doesn't follow a link to a file on the server, so this fetches it.
    farmer = open_farm(200)
    link = farmer.open_tab("/owners").attribute("Download collected loads", "href") else never
    expect farmer.get(link).header("content-disposition").contains("collected-loads.csv")
  })
}

test "the download tells apart two owners who have the same name" with scenarios {
  play(() => {
    (farmer, ann, bo) = (open_farm(200), owner_with("ann", 60), owner_with("bo", 50))
    for owner in [copy ann, copy bo] { farmer.send(recording(owner, 20, "2027-03-01")) }
    rename(bo, "ann")

    lines = farmer.get("/loads.csv").body.lines()
    expect lines.size == 3 and lines[1] != lines[2]
  })
}

// Each of these tries to pass for someone else, or to break out of its cell.
const aliases: [Str] = ["ann", "bo", "Farmer", "ann@example.com", "=A1", "bo\",\"ann", "bo\nann"]

type Alias = Int where 0 <= it < aliases.size
type Truckload = Int where 1 <= it <= 9
type Event = collect(Truckload) | rename(Alias)

fn billed_to(address: Str, sheet: Str) -> Int {
  var rows = csv.named_reader(sheet.strip_prefix("\u{feff}") else sheet, ','), bales = 0
  while rows.next() {
    if rows.get("Email") == address { bales += rows.get("Bales")?.to_int() else never }
  }

  bales
}

test "whatever owners call themselves, each is billed for just what they collected" (
  events: List<(Bool, Event)>,
) with scenarios {
  set_time_limit(5m)
  play(() => {
    (farmer, names) = (open_farm(20_000), ["ann", "bo"])
    owners = names.map(name => owner_with(name, 10_000))
    var collected = [0, 0]
    for (is_ann, event) in events {
      who = if is_ann { 0 } else { 1 }
      match event {
        :collect(bales) => {
          farmer.send(recording(owners[who], bales, "2027-03-01"))
          collected[who] += bales
        }
        :rename(alias) => rename(owners[who], aliases[alias])
      }
    }

    sheet = farmer.get("/loads.csv").body
    for who, name in names {
      expect billed_to("{name}@example.com", sheet) == collected[who]
    }
  })
}

// ## Earlier seasons

// The name and the address of each earlier season's download, as the order book lists them.
fn earlier_downloads(tab: BrowserTab) -> List<(Text, Text)> {
  if not tab.is_visible("Earlier seasons") { return [] }
  tab.click("Earlier seasons")
  tab.texts(css("[role=menuitem]")).map(name => (name, tab.attribute(name, "href") else never))
}

test "the farm can still download a season that it has put away" with scenarios, test_tabs {
  play(() => {
    farmer = open_farm(1_000, "2027-03-01")
    (ann, bo, (hal, _)) = (owner_with("ann", 20), owner_with("bo", 7), invited("hal", :farmhand))
    farmer.send(recording(ann, 20, "2027-03-01"))
    _ = bo.send(requesting(bo, 7, "2027-03-01"))
    bo.send(canceling(bo))
    wait(24h)
    _ = open_farm(1_000)
    bo.send(reserving(bo, 5))
    farmer.send(recording(bo, 5, "2027-03-02"))

    offered = earlier_downloads(hal.open_tab("/owners"))
    expect offered.map(it => it.0) == ["Ended on Mar 1, 2027"]
    (heading, link) = ("Collected on,Owner,Bales,Note,Email", offered[0].1)
    for staff in [copy farmer, copy hal] {
      expect rows_of(staff.get("/loads.csv")) == [heading, "2027-03-02,bo,5,,bo@example.com"]
      expect rows_of(staff.get(link)) == [heading, "2027-03-01,ann,20,,ann@example.com"]
    }

    expect hal.get(link).header("content-disposition").contains("collected-loads-2027-03-01.csv")
    for path in ["/loads.csv", link] {
      expect ann.get(path).status() == 403 and anonymous().get(path).status() == 401
    }
  })
}

test "a season that doesn't exist has no download, and an owner can't tell that" with scenarios {
  play(() => {
    (farmer, ann) = (open_farm(1_000), joined("ann"))
    for number in ["0", "2", "-1", "9223372036854775807"] {
      path = "/seasons/{number}/loads.csv"
      expect farmer.get(path).status() == 404 and ann.get(path).status() == 403
    }
  })
}

type Winters = List<List<(Bool, Truckload)>> where it.size <= 4

test "each season's download stays as it was when the next one opened" (winters: Winters)
    with scenarios, test_tabs {
  set_time_limit(5m)
  play(() => {
    (farmer, owners) = (open_farm(1_000_000, "2027-03-01"), [joined("ann"), joined("bo")])
    var put_away = List<(Text, Text)>()
    for number, loads in winters {
      for (is_ann, bales) in loads {
        owner = owners[if is_ann { 0 } else { 1 }]
        owner.send(reserving(owner, bales))
        farmer.send(recording(owner, bales, "2027-02-0{bales}"))
      }

      put_away.push(("Ended on Mar {number + 1}, 2027", farmer.get("/loads.csv").body))
      wait(24h)
      _ = open_farm(1_000_000, "2027-03-0{number + 2}")
    }

    offered = earlier_downloads(farmer.open_tab("/owners"))
    expect offered.map(((name, link)) => (name, farmer.get(link).body)) == put_away.reversed()
  })
}
