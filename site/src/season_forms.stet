// The farmer's forms for the season.
import locale
import ../../src/seasons
import ./layout { Field }

pub view OpenSeasonForm() {
  <form class="card" on.submit={await Server.seasons.open(locale.zone_name() else "UTC", form)}>
    <Field label="Season ends on" name="ends_on" type="date" required/>
    <NoticeField name="notice"/>
    <footer><button class="primary">"Open the season"</button></footer>
  </form>
}

view NoticeField(...textarea) {
  <div>
    <label>
      "Notice for owners"
      <textarea rows="3" placeholder="Your price, pickup hours, which gate to use…" ...></textarea>
    </label>
  </div>
}
