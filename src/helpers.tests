// What the tests share. farms.tests has farms and owners that are ready made. `play` is in
// main.tests, `joined` and `signed_in` are in account.tests, and `invited` is in people.tests.
//
// A helper such as `reserving` makes the call that someone's screen would, as it is now. Anyone can
// then try to send it.
import calls { Edit, ExportCall, Seen }
import test_tabs { BrowserTab, css }
import time { Date }
import server/scenarios { Reply, TestClient, wait }
import ./account { joined, signed_in }
import ./barn { Stock }
import ./loads { Ticket }
import ./plans
import ./records { Pickup, Plan, Rate, RateChange, Terms }
import ./reservations
import ./seasons { Overview }
import ./statements { Statement }

pub fn day(text: Str) -> Date { Date.parse(text) else panic("that isn't a date") }

// Sends a call that should be refused, and returns what the person is told.
pub fn refusal<T: Owned>(client: TestClient, call: ExportCall<T>) -> Text {
  _ = client.send(call) catch error { return error.message }
  "It wasn't refused."
}

pub fn id_of(person: TestClient) -> Text { person.send(Server.account.me()).id }

pub fn rename(person: TestClient, name: Str) {
  _ = person.send(Server.account.rename(Edit.of(person.send(Server.account.me()).name, name)))
}

// ## Seasons, and the barn

pub fn overview(client: TestClient) -> Overview {
  client.send(Server.seasons.current()) else panic("no season has been opened")
}

pub fn opening(last_day: Str, zone: Str = "UTC", bales: Int = 100) -> ExportCall<()> {
  Server.seasons.open(zone, bales, Terms { ends_on: day(last_day), notice: "" })
}

// Opens a season, and returns the farmer.
pub fn open_farm(bales: Int, last_day: Str = "2027-04-30") -> TestClient {
  farmer = signed_in("farmer")
  farmer.send(opening(last_day, bales: bales))
  farmer
}

pub fn end_season_on(farmer: TestClient, last_day: Str) {
  season = overview(farmer)
  moved = Edit.of(season.terms, Terms { ..season.terms, ends_on: day(last_day) })
  _ = farmer.send(Server.seasons.set_terms(season.number, moved))
}

pub fn recounting(farmer: TestClient, bales: Int, note: Str = "") -> ExportCall<()> {
  in_barn = farmer.send(Server.barn.summary()).in_barn
  Server.barn.recount(Seen.of(Stock { season: overview(farmer).number, in_barn }), bales, note)
}

// ## Reservations

pub fn statement_of(owner: TestClient) -> Statement {
  owner.send(Server.reservations.statement(none))
}

pub fn reserving(owner: TestClient, bales: Int) -> ExportCall<()> {
  Server.reservations.reserve(Seen.of(statement_of(owner).holding), bales)
}

pub fn releasing(owner: TestClient, bales: Int) -> ExportCall<()> {
  Server.reservations.release(Seen.of(statement_of(owner).holding), bales)
}

pub fn owner_with(name: Str, bales: Int) -> TestClient {
  owner = joined(name)
  owner.send(reserving(owner, bales))
  owner
}

// ## Loads

pub fn newest_load(owner: TestClient) -> Ticket {
  statement_of(owner).loads.last() else panic("they have no loads")
}

pub fn requesting(
  owner: TestClient,
  bales: Int,
  on: Str = "2027-03-06",
  note: Str = "",
) -> ExportCall<Text> {
  Server.loads.request(id_of(owner), bales, day(on), note)
}

// Collects the owner's newest load today.
pub fn collecting(owner: TestClient, bales: Int? = none) -> ExportCall<()> {
  load = newest_load(owner)
  pickup = Pickup { day: overview(owner).today, bales: bales else load.bales }
  Server.loads.collect(Seen.of(load), pickup)
}

pub fn recording(owner: TestClient, bales: Int, on: Str) -> ExportCall<()> {
  Server.loads.record(id_of(owner), Pickup { day: day(on), bales })
}

pub fn canceling(owner: TestClient) -> ExportCall<()> {
  Server.loads.cancel(Seen.of(newest_load(owner)))
}

pub fn undoing(owner: TestClient) -> ExportCall<()> {
  Server.loads.undo(Seen.of(newest_load(owner)))
}

// ## Feeding plans

// The days are in 2027.
pub fn plan_of(counted_on: Str, at_home: Int, rate: Rate, changes: [(Str, Rate)] = []) -> Plan {
  rows = List.filled_by(changes.size, i => {
    RateChange { id: u32(i), day: day("2027-{changes[i].0}"), rate: changes[i].1 }
  })

  Plan { counted_on: day("2027-{counted_on}"), at_home, rate, changes: rows }
}

pub fn saving(owner: TestClient, plan: Plan) -> ExportCall<Plan?> {
  shown = statement_of(owner).planning
  Server.plans.save(Seen.of(shown.version), Edit.of(shown.plan, some(copy plan)))
}

pub fn removing(owner: TestClient) -> ExportCall<()> {
  Server.plans.remove(Seen.of(statement_of(owner).planning.version))
}

// ## Reading back what's shown

// The bales in the barn, those that are reserved and not collected, and those that are free.
pub fn barn_figures(farmer: TestClient) -> (Int, Int, Int) {
  shown = farmer.send(Server.barn.summary())
  (shown.in_barn, shown.uncollected, overview(farmer).free)
}

// A download's lines, without their quotes.
pub fn rows_of(download: Reply) -> List<Text> {
  download.body.replace("\"", "").lines().map(line => Text(line))
}

// The verdict, the bales at home and the next load, once the tab has caught up.
pub fn gist(tab: BrowserTab) -> List<Text> {
  wait(3s)
  tab.texts(css("#forecast h2, #at-home p"))
}
