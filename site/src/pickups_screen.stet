// The farm's list of loads to get ready, and of those that have just gone.
import locale
import time { Date }
import ../../src/account
import ../../src/barn
import ../../src/loads { Trail }
import ../../src/order_book { LowOwner, OwnersLoad, OwnersUndo }
import ../../src/seasons
import ./layout { Shell }
import ./load_rows { LoadRow, UndoRecord }
import ./parts { Address, RecountWarning }
import ./season_forms { NoSeason }
import ./words

view PickupsScreen() at "/pickups" in Shell {
  live me = await Server.account.me()
  live season = await Server.seasons.current()
  live pickups = await Server.order_book.pickups()
  live doubtful_recount = await Server.barn.doubtful_recount()

  <title>"Pickups"</title>
  if @season is some(season) {
    today = season.today
    <hgroup>
      <h1>"Pickups"</h1>
      <p>{locale.date(today, :full)}</p>
    </hgroup>
    if @doubtful_recount is some(day) { <RecountWarning recounted_on={day}/> }
    <div class="columns uneven pickups">
      <div class="stack">
        <Waiting
          id="due"
          title="Due now"
          loads={@pickups.waiting.filter(it => it.load.day <= today)}
          today={today}
        />
        <Waiting
          id="coming"
          title="Coming up"
          loads={@pickups.waiting.filter(it => it.load.day > today)}
          today={today}
        />
        <RunningLow owners={@pickups.running_low}/>
      </div>
      <section id="collected">
        <h2>"Latest collected"</h2>
        if @pickups.collected.is_empty() { <p class="muted">"No hay has left the barn yet."</p> }
        <LoadList loads={@pickups.collected} today={today}/>
      </section>
    </div>
    <Undone undos={@pickups.undone}/>
  } else {
    <NoSeason is_farmer={@me.is_farmer}/>
  }
}

view Waiting(title: Str, loads: [OwnersLoad], today: Date, ...div) {
  <div class="card stack" ...>
    <hgroup>
      <h2>{title}</h2>
      <p>
        if loads.is_empty() {
          "No loads to get ready."
        } else {
          "{words.bales(loads.sum(it => it.load.bales))} in {loads.size.with_noun("load", "loads")}"
        }
      </p>
    </hgroup>
    if not loads.is_empty() { <LoadList loads={loads} today={today}/> }
  </div>
}

view RunningLow(owners: [LowOwner]) {
  <div class="card stack" id="running-low">
    <h2>"Running low"</h2>
    if owners.is_empty() {
      <p class="muted">"No feeding plan needs another load within a week."</p>
    } else {
      <ul class="list">
        for low in owners {
          <li>
            <div>
              <a href="/owners/{low.id}">{low.owner.name}</a>
              <Address contact={low.owner}/>
            </div>
            <span>"Needs a load by " <strong>{words.day(low.next_load_by)}</strong></span>
          </li>
        }
      </ul>
    }
  </div>
}

view LoadList(loads: [OwnersLoad], today: Date) {
  <ul class="list">
    for listed in loads key listed.load.id {
      trail = Trail { marked_by: listed.marked_by }
      <LoadRow
        load={listed.load}
        owner={listed.owner}
        trail={trail}
        today={today}
        may_collect={true}
      />
    }
  </ul>
}

view Undone(undos: [OwnersUndo]) {
  <section id="undone">
    <h2>"Undone pickups"</h2>
    if undos.is_empty() {
      <p class="muted">"No pickup has been undone this season."</p>
    }
    <ul class="list">
      for listed in undos key listed.undo.id {
        <li>
          <div>
            <p>"Load for " <a href="/owners/{listed.owner_id}">{listed.owner.name}</a></p>
            <Address contact={listed.owner}/>
            <UndoRecord undone={listed.undo}/>
          </div>
        </li>
      }
    </ul>
  </section>
}
