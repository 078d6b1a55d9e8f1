// Making a reservation, adding to it and releasing some of it.
import calls
import time
import widgets/toasts
import ../../share/counts { Bales }
import ../../src/reservations { Holding }
import ../../src/seasons { Overview }
import ../../src/statements { Statement }
import ./layout { Field }
import ./parts { BalesField, DialogButtons, FormDialog }
import ./words

pub view FirstReservation(statement: Statement, season: Overview) {
  if season.has_ended or not statement.may_change {
    <p class="empty">"No hay has been reserved this season."</p>
  } else if season.free == 0 {
    <p class="empty">"Every bale is reserved. If someone releases a surplus, it will show here."</p>
  } else {
    <FirstReservationForm holding={statement.holding} season={season}/>
  }
}

type Handful = Int where 1 <= it <= 999, "Enter a whole number from 1 to 999."

view FirstReservationForm(holding: Holding, season: Overview) {
  var horses: Handful? = none
  var weekly_bales: Handful? = 3
  live days = time.days_between(season.today, season.terms.ends_on) + 1
  live estimate = ((@horses else 0) * (@weekly_bales else 0) * @days).ceil_div(7)
  live decision = calls.deciding_on(holding)

  <div class="columns first-reservation">
    <form class="card" on.submit={await Server.reservations.reserve(@decision.seen, form)}>
      <hgroup>
        <h2>"Reserve the winter's hay"</h2>
        <p>"It stays in the barn, and you collect it a load at a time. {words.free(season)}"</p>
      </hgroup>
      <BalesField label="Bales for the winter" suggested={@estimate}/>
      <button class="primary">"Reserve"</button>
    </form>
    <div class="card stack">
      <h2>"Not sure how many?"</h2>
      <div class="pair">
        <Field label="Horses" inputmode="numeric" value={edit @horses}/>
        <Field label="Bales a week, each" inputmode="numeric" value={edit @weekly_bales}/>
      </div>
      <p class="muted" role="status">
        if @estimate > 0 {
          "That's {words.bales(@estimate)}, from today through {words.day(season.terms.ends_on)}."
        } else {
          "A rough guess is fine. You can release what you don't need."
        }
      </p>
    </div>
  </div>
}

pub view ReservationPanel(statement: Statement, season: Overview) {
  <section id="reservation">
    <h2>"Reservation"</h2>
    if not season.has_ended { <p class="muted">{words.free(season)}</p> }
    if statement.may_change {
      <div class="row">
        if not season.has_ended and season.free > 0 {
          <ChangeButton
            change={:reserve}
            statement={statement}
            season={season}
            label="Reserve more"
          />
        }
        if statement.unrequested > 0 {
          <ChangeButton
            change={:release}
            statement={statement}
            season={season}
            label="Release some"
          />
        }
      </div>
    }
    <ul class="list">
      for i, entry in statement.history key i {
        <li>
          <div>
            if entry.change > 0 { "Reserved" } else { "Released" }
            if entry.farmer is some(name) { " by {name}" }
            <small>{words.day(entry.day)}</small>
          </div>
          <strong class="number">{words.signed(entry.change)}</strong>
        </li>
      }
    </ul>
  </section>
}

pub table Change | verb: Str | done: Str {
  reserve        | "Reserve" | "Reserved"
  release        | "Release" | "Released"
}

// A button, and the dialog that it opens.
pub view ChangeButton(
  change: Change,
  statement: Statement,
  season: Overview,
  label: Str,
  suggested: Int = 0,
) {
  var is_open = false
  live decision = calls.deciding_on(statement.holding)
  live hint = match change {
    :reserve => words.free(season)
    :release =>
      "Up to {words.bales(statement.unrequested)} can go back. Anyone may then reserve them."
  }

  action send(bales: Bales) {
    skip if running

    match change {
      :reserve => await Server.reservations.reserve(@decision.seen, bales)
      :release => await Server.reservations.release(@decision.seen, bales)
    }

    @is_open = false
    toasts.show("{change.done} {words.bales(bales)}.", kind: :success)
  }

  <button on.click={@is_open = true}>{label}</button>
  if @is_open {
    <FormDialog title="{change.verb} bales" hint={@hint} on.close={@is_open = false}>
      <form key={change} on.submit={send(form)}>
        <BalesField suggested={suggested}/>
        <DialogButtons accept={change.verb} on.close={@is_open = false}/>
      </form>
    </FormDialog>
  }
}
