// The order book: every owner's reservation, and who will run short.
import fields
import icons { Icon }
import locale
import time { Date }
import extra/data_table { DataTable }
import widgets/menus
import ../../share/basis { basis_of }
import ../../src/forecast { Outlook }
import ../../src/order_book { EarlierSeason, Entry }
import ../../src/seasons
import ./layout { Shell }
import ./words

view OwnersScreen() at "/owners" in Shell {
  live season = await Server.seasons.current()
  live entries = await Server.order_book.entries()
  live earlier = await Server.order_book.earlier_seasons()
  live rows = @entries.map(entry => Row(entry))

  <title>"Order book"</title>
  <header>
    <hgroup>
      <h1>"Order book"</h1>
      if @season is some(season) { <p>{words.season_end(season)}</p> }
    </hgroup>
    <a class="button" href="/loads.csv" download="">
      <Icon name={icons.download}/>"Download collected loads"
    </a>
    if not @earlier.is_empty() { <EarlierDownloads earlier={@earlier}/> }
  </header>
  if @season is some(season) and not season.has_ended { <Balance rows={@rows} free={season.free}/> }
  <OwnersTable rows={@rows}/>
}

view EarlierDownloads(earlier: [EarlierSeason]) {
  <menus.Menu>
    view label() { "Earlier seasons" <Icon name={icons.chevron_down}/> }
    for season in earlier {
      <menus.MenuLink href="/seasons/{season.number}/loads.csv" download="">
        <Icon name={icons.download}/>"Ended on {locale.date(season.ends_on)}"
      </menus.MenuLink>
    }
  </menus.Menu>
}

// `spare` is negative for an owner who will be short, so sorting by it puts them first.
data Row {
  id: Text,
  owner: Text,
  email: Text?,
  reserved: Int,
  collected: Int,
  requested: Int,
  unrequested: Int,
  has_plan: Bool,
  per_week: F64?,
  spare: Int?,
  runs_out_on: Date?,
}

Row is fields.Fields

fn Row.new(entry: Entry) -> Row {
  Entry { id, owner, reserved, collected, requested, unrequested, .. } = entry
  basis = basis_of(entry.by_plan, () => entry.forecast)
  (outlook, per_week) = match basis {
    :plan(it) => (some(it.outlook), some(F64(it.rate)))
    :loads(it) => (some(it.outlook), some(words.per_week(it.pace)))
    :no_forecast => (none, none)
  }

  Row {
    id,
    owner: owner.name,
    email: owner.email,
    reserved,
    collected,
    requested,
    unrequested,
    has_plan: basis is :plan(_),
    per_week,
    spare: outlook.map(spare_bales),
    runs_out_on: if outlook is some(:runs_out(on, _)) { on } else { none },
  }
}

fn spare_bales(outlook: Outlook) -> Int {
  match outlook {
    :lasts(spare) => spare
    :runs_out(_, short) => -short
  }
}

// Whether the hay that's free or spare would cover everyone who is short. A surplus only counts as
// far as it can still be released.
view Balance(rows: [Row], free: Int) {
  live short = rows.filter_map(row => row.spare).filter(spare => spare < 0)
  live releasable = rows.filter_map(row => row.spare.map(bales => min(bales, row.unrequested)))
  live spare = @releasable.filter(bales => bales > 0)

  <dl class="stats balance">
    <div>
      <dt>"Bales short"</dt>
      <dd>{@short.sum().abs().with_commas()}</dd>
      <dd>{@short.size.with_noun("owner", "owners")}</dd>
    </div>
    <div>
      <dt>"Bales to spare"</dt>
      <dd>{@spare.sum().with_commas()}</dd>
      <dd>{@spare.size.with_noun("owner", "owners")}</dd>
    </div>
    <div><dt>"Free to reserve"</dt><dd>{free.with_commas()}</dd></div>
  </dl>
}

view OwnersTable(rows: List<Row>) {
  live columns = [
    data_table.column("owner", "Owner", cell_class: "wrap", also_shows: ["email"]),
    data_table.column("reserved", "Reserved"),
    data_table.column("collected", "Collected"),
    data_table.column("requested", "Waiting"),
    data_table.column("unrequested", "Left to request"),
    data_table.column("per_week", "Bales a week"),
    data_table.column("spare", "By spring", cell_class: "card-top"),
    data_table.column("runs_out_on", "Runs out"),
  ]
  live table = data_table.table(rows, row => row.id, @columns, default_sort: "spare")

  <DataTable table={@table} class="order-book" label="Owners" empty="Nobody has reserved hay yet.">
    view cell(row, field) {
      match field {
        "owner" => {
          <a class="row-link" href="/owners/{row.id}">{row.owner}</a>
          if row.email is some(email) { <small class="address">{email}</small> }
        }
        "per_week" => {
          if row.has_plan { <span class="badge">"Plan"</span> " " }
          if row.per_week is some(bales) { {bales.to_fixed(1)} }
        }
        "spare" => if row.spare is some(spare) { <OutlookBadge spare={spare}/> }
        "runs_out_on" => if row.runs_out_on is some(day) { {words.day(day)} }
        else => "{@table.cell_text(row, field)}"
      }
    }
  </DataTable>
}

view OutlookBadge(spare: Int) {
  if spare < 0 {
    <span class="badge danger">"{spare.abs().with_commas()} short"</span>
  } else if spare == 0 {
    <span class="badge">"Just enough"</span>
  } else {
    <span class="badge success">"{spare.with_commas()} to spare"</span>
  }
}
