// The farm's view of the barn and the season.
import ../../src/account
import ../../src/barn { LogEntry, Summary }
import ../../src/seasons { Overview }
import ./breakdown { Breakdown, Share }
import ./layout { Field, Shell }
import ./parts { BalesField, DialogButtons, FormDialog }
import ./season_forms { NoSeason, OpenSeasonForm, TermsDialog }
import ./words

table Restocking | title: Str       | accept: Str | example: Str {
  put_in         | "Add bales"      | "Add"       | "Second cutting, bought in, recount…"
  take_out       | "Take out bales" | "Take out"  | "Spoiled, fed to our own, recount…"
}

view BarnScreen() at "/barn" in Shell {
  live me = await Server.account.me()
  live season = await Server.seasons.current()
  live summary = await Server.barn.summary()
  var restocking: Restocking? = none

  <title>"Barn"</title>
  if @season is some(season) {
    <header>
      <h1>"Barn"</h1>
      for choice in Restocking.all if @me.is_farmer {
        <button on.click={@restocking = choice}>{choice.title}</button>
      }
    </header>
    <BarnFigures summary={@summary} free={season.free}/>
    <div class="columns uneven">
      <StockLog log={@summary.log}/>
      <SeasonTerms season={season} is_farmer={@me.is_farmer}/>
    </div>
    if @restocking is some(kind) {
      <RestockDialog kind={kind} on.close={@restocking = none}/>
    }
  } else {
    <NoSeason is_farmer={@me.is_farmer}/>
  }
}

view BarnFigures(summary: Summary, free: Int) {
  <Breakdown
    label="In the barn"
    total={summary.in_barn}
    shares={[
      Share { label: "Reserved, not collected", count: summary.uncollected, color: :reserved },
      Share { label: "Free to reserve", count: free, color: :free },
    ]}
  />
}

view StockLog(log: [LogEntry]) {
  <section id="stock-log">
    <h2>"Put in and taken out"</h2>
    <ul class="list">
      for entry in log {
        usual_note = if entry.change > 0 { "Added" } else { "Taken out" }
        <li>
          <div class="written">
            if entry.note.is_blank() { {usual_note} } else { {entry.note} }
            <small>"{words.day(entry.day)} · {entry.author}"</small>
          </div>
          <strong class="number">{words.signed(entry.change)}</strong>
        </li>
      }
    </ul>
  </section>
}

view SeasonTerms(season: Overview, is_farmer: Bool) {
  var is_editing = false

  <section>
    <header>
      <h2>"Season"</h2>
      if is_farmer {
        <button class="small" on.click={@is_editing = true}>"Edit season"</button>
      }
    </header>
    <p>{words.season_end(season)}</p>
    <p class="muted written">
      if season.terms.notice.is_blank() {
        "There's no notice for owners."
      } else {
        {season.terms.notice}
      }
    </p>
    if is_farmer and season.has_ended {
      <h2>"Next season"</h2>
      <p class="muted">
        "Opening it puts this season's order book away. Uncollected reservations lapse."
      </p>
      <OpenSeasonForm/>
    }
    if @is_editing {
      <TermsDialog season={season} on.close={@is_editing = false}/>
    }
  </section>
}

view RestockDialog(kind: Restocking, on.close) {
  <FormDialog title={kind.title} on.close={on.close()}>
    <form
      key={kind}
      on.submit={
        match kind {
          :put_in => await Server.barn.put_in(form)
          :take_out => await Server.barn.take_out(form)
        }
        on.close()
      }
    >
      <BalesField/>
      <Field label="Reason" name="note" placeholder={kind.example} autocomplete="off"/>
      <DialogButtons accept={kind.accept} on.close={on.close()}/>
    </form>
  </FormDialog>
}
