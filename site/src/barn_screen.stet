// The farm's view of the barn and the season.
import calls
import ../../src/account
import ../../src/barn { LogEntry, Stock, Summary }
import ../../src/seasons { Overview }
import ./breakdown { Breakdown, Share }
import ./layout { Field, Shell }
import ./parts { BalesField, DialogButtons, FormDialog, RecountWarning }
import ./season_forms { NoSeason, OpenSeasonForm, TermsDialog }
import ./words

table Restocking | title: Str       | accept: Str | example: Str {
  put_in         | "Add bales"      | "Add"       | "Second cutting, bought in, recount…"
  take_out       | "Take out bales" | "Take out"  | "Spoiled, fed to our own, recount…"
}

view BarnScreen() at "/barn" in Shell {
  live me = await Server.account.me()
  live season = await Server.seasons.current()
  live summary = await Server.barn.summary()
  live doubtful_recount = await Server.barn.doubtful_recount()
  var restocking: Restocking? = none
  var is_recounting = false

  <title>"Barn"</title>
  if @season is some(season) {
    <header>
      <h1>"Barn"</h1>
      if @me.is_farmer {
        <div class="row">
          for choice in Restocking.all {
            <button on.click={@restocking = choice}>{choice.title}</button>
          }
          <button on.click={@is_recounting = true}>"Recount"</button>
        </div>
      }
    </header>
    if @doubtful_recount is some(day) { <RecountWarning recounted_on={day}/> }
    <BarnFigures summary={@summary} free={season.free}/>
    <div class="columns uneven">
      <StockLog log={@summary.log}/>
      <SeasonTerms season={season} is_farmer={@me.is_farmer}/>
    </div>
    if @restocking is some(kind) {
      <RestockDialog kind={kind} on.close={@restocking = none}/>
    }
    if @is_recounting {
      stock = Stock { season: season.number, in_barn: @summary.in_barn }
      <RecountDialog stock={stock} on.close={@is_recounting = false}/>
    }
  } else {
    <NoSeason is_farmer={@me.is_farmer}/>
  }
}

view BarnFigures(summary: Summary, free: Int) {
  <Breakdown
    label="In the barn"
    total={summary.in_barn}
    shares={[
      Share { label: "Reserved, not collected", count: summary.uncollected, color: :reserved },
      Share { label: "Free to reserve", count: free, color: :free },
    ]}
  />
}

view StockLog(log: [LogEntry]) {
  <section id="stock-log">
    <h2>"Put in and taken out"</h2>
    <ul class="list">
      for entry in log {
        usual_note = if entry.change > 0 { "Added" } else { "Taken out" }
        <li>
          <div class="written">
            if entry.counted is some(counted) {
              <div>"Counted {words.bales(counted)}"</div>
              if not entry.note.is_blank() { <div>{entry.note}</div> }
            } else if entry.note.is_blank() {
              {usual_note}
            } else {
              {entry.note}
            }
            <small>"{words.day(entry.day)} · {entry.author}"</small>
          </div>
          <strong class="number">{words.signed(entry.change)}</strong>
        </li>
      }
    </ul>
  </section>
}

view SeasonTerms(season: Overview, is_farmer: Bool) {
  var is_editing = false

  <section>
    <header>
      <h2>"Season"</h2>
      if is_farmer {
        <button class="small" on.click={@is_editing = true}>"Edit season"</button>
      }
    </header>
    <p>{words.season_end(season)}</p>
    <p class="muted written">
      if season.terms.notice.is_blank() {
        "There's no notice for owners."
      } else {
        {season.terms.notice}
      }
    </p>
    if is_farmer and season.has_ended {
      <h2>"Next season"</h2>
      <p class="muted">
        "Opening it puts this season's order book away. Uncollected reservations lapse."
      </p>
      <OpenSeasonForm/>
    }
    if @is_editing {
      <TermsDialog season={season} on.close={@is_editing = false}/>
    }
  </section>
}

view RestockDialog(kind: Restocking, on.close) {
  <FormDialog title={kind.title} on.close={on.close()}>
    <form
      key={kind}
      on.submit={
        match kind {
          :put_in => await Server.barn.put_in(form)
          :take_out => await Server.barn.take_out(form)
        }
        on.close()
      }
    >
      <BalesField/>
      <Field label="Reason" name="note" placeholder={kind.example} autocomplete="off"/>
      <DialogButtons accept={kind.accept} on.close={on.close()}/>
    </form>
  </FormDialog>
}

view RecountDialog(stock: Stock, on.close) {
  // This is in the dialog, since only a change after it has opened makes the count stale.
  live decision = calls.deciding_on(stock)

  <FormDialog
    title="Recount the barn"
    hint="Count everything under the roof, including loads that are waiting."
    on.close={on.close()}
  >
    <form
      on.submit={
        await Server.barn.recount(@decision.seen, form)
        on.close()
      }
    >
      <p role="status">"The book has {words.bales(stock.in_barn)} in the barn."</p>
      <Field label="Bales counted" name="bales" inputmode="numeric" autocomplete="off" required/>
      <Field label="Reason" name="note" placeholder="Optional" autocomplete="off"/>
      <DialogButtons accept="Save" on.close={on.close()}/>
    </form>
  </FormDialog>
}
