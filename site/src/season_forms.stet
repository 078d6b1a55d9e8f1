// The farmer's forms for the season.
import editing { Draft }
import locale
import ../../src/seasons { Overview }
import ./layout { Field }
import ./parts { BalesField, DialogButtons, FormDialog }

pub view OpenSeasonForm() {
  <form class="card" on.submit={await Server.seasons.open(locale.zone_name() else "UTC", form)}>
    <BalesField label="Bales in the barn"/>
    <Field label="Season ends on" name="ends_on" type="date" required/>
    <NoticeField name="notice"/>
    <footer><button class="primary">"Open the season"</button></footer>
  </form>
}

pub view TermsDialog(season: Overview, on.close) {
  var draft = Draft.of(season.terms)

  <FormDialog title="Edit the season" on.close={on.close()}>
    <form
      edits={edit @draft}
      key={season.number}
      on.submit={
        await Server.seasons.set_terms(season.number, form)
        on.close()
      }
    >
      <Field label="Season ends on" type="date" value={edit @draft.ends_on} required/>
      <NoticeField value={edit @draft.notice}/>
      <DialogButtons accept="Save" on.close={on.close()}/>
    </form>
  </FormDialog>
}

view NoticeField(...textarea) {
  <div>
    <label>
      "Notice for owners"
      <textarea rows="3" placeholder="Your price, pickup hours, which gate to use…" ...></textarea>
    </label>
  </div>
}

// Stands in for any screen until there's a season.
pub view NoSeason(is_farmer: Bool) {
  if is_farmer {
    <div class="stack first-season">
      <hgroup>
        <h1>"Open the order book"</h1>
        <p>"Count the hay that you'll sell this winter. Owners can reserve it straight away."</p>
      </hgroup>
      <OpenSeasonForm/>
    </div>
  } else {
    <p class="empty">"The farmer hasn't opened a season yet. Check back soon."</p>
  }
}
