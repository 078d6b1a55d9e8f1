// An owner's feeding plan, and the form that changes it.
import calls { Seen }
import editing { Draft }
import icons { Icon }
import locale
import time { Date }
import widgets/dialog
import ../../src/plans { Planning }
import ../../src/records { Plan, RateChange }
import ../../src/seasons { Overview }
import ./layout { Field }
import ./parts { DialogButtons, FormDialog, Handler }
import ./words

pub view PlanPanel(planning: Planning, season: Overview) {
  var is_editing = false
  live decision = calls.deciding_on(planning.version)

  action remove() {
    skip if running

    is_sure = await dialog.confirm(
      "Remove this feeding plan?",
      detail: "The forecast goes back to the loads. The reservation stays as it is.",
      accept: "Remove the plan",
      decline: "Keep it",
      is_destructive: true,
    )

    if is_sure { await Server.plans.remove(@decision.seen) }
  }

  <section id="plan">
    <h2>"Feeding plan"</h2>
    if planning.plan is some(plan) {
      <PlanFigures plan={plan} ends_on={season.terms.ends_on}/>
    } else {
      <p class="muted">"There's no plan."</p>
    }
    if planning.last_saved is some(saved) {
      <p class="muted written">
        "Saved by " <Handler contact={saved.author}/> " on {words.day(saved.day)}."
      </p>
    }
    if planning.may_change and not season.has_ended {
      <div class="row">
        <button on.click={@is_editing = true}>
          if planning.plan is none { "Make a plan" } else { "Change the plan" }
        </button>
        if planning.plan is not none {
          <button class="ghost" on.click={remove()}>"Remove"</button>
        }
      </div>
    }
  </section>
  if @is_editing {
    <PlanDialog planning={planning} today={season.today} on.close={@is_editing = false}/>
  }
}

view PlanFigures(plan: Plan, ends_on: Date) {
  <ul class="list">
    <li>
      <div>"At home on {words.day(plan.counted_on)}"</div>
      <strong>{words.bales(plan.at_home)}</strong>
    </li>
    <li>
      <div>"From {words.day(plan.counted_on)}"</div>
      <strong>{words.weekly(F64(plan.rate))}</strong>
    </li>
    for change in plan.changes.sorted_by(it => it.day) {
      <li>
        <div>
          if change.day <= ends_on {
            "From {words.day(change.day)}"
          } else {
            "From {locale.date(change.day)}" <small>"After the season's end"</small>
          }
        </div>
        <strong>{words.weekly(F64(change.rate))}</strong>
      </li>
    }
  </ul>
}

// If someone else saves while the dialog is open, the next press has to be stopped just once.
// Either of two checks can do that, and with both it would be stopped twice.
type StaleCheck =
  | by_form      // Its Edit notices a save, but only one that came after the person began typing.
  | by_decision  // This is for a save that came before.

view PlanDialog(planning: Planning, today: Date, on.close) {
  var draft = Draft.of(planning.plan)
    .preset((edit new) => if planning.plan is none { new.counted_on.set(today) })

  var has_typed = false
  var stale_check = StaleCheck.by_decision
  live decision = calls.deciding_on(planning.version)

  task choose_stale_check {
    restart on planning.version

    @stale_check = if @has_typed { :by_form } else { :by_decision }
  }

  live seen = match @stale_check {
    // allow(unchecked-edit): The form's own Edit has the check.
    :by_form => Seen.of(planning.version)
    :by_decision => @decision.seen
  }

  <FormDialog
    title="Feeding plan"
    hint="Count the bales at home in the morning, before any pickup or feeding."
    on.close={on.close()}
  >
    <form
      edits={edit @draft}
      key={(planning.version.season, planning.version.owner_id)}
      on.input={@has_typed = true}
      on.submit={
        await Server.plans.save(@seen, form)
        on.close()
      }
    >
      <div class="pair">
        <Field label="Counted on" type="date" value={edit @draft.counted_on} required/>
        <Field label="Bales at home" inputmode="numeric" value={edit @draft.at_home} required/>
      </div>
      <Field label="Bales fed a week" inputmode="decimal" value={edit @draft.rate} required/>
      for i, _ in @draft.changes {
        <ChangeFields
          change={edit @draft.changes[i]}
          number={i + 1}
          on.remove={_ = @draft.changes.remove(i)}
        />
      }
      <div class="row">
        <button type="button" on.click={@draft.changes.add().id.set(u32(Random.below(1 << 32)))}>
          <Icon name={icons.plus}/>"Add a change"
        </button>
      </div>
      <DialogButtons accept="Save" on.close={on.close()}/>
    </form>
  </FormDialog>
}

view ChangeFields(edit change: Draft<RateChange>, number: Int, on.remove) {
  <div class="rate-change">
    <Field
      label="From"
      aria-label="From, in change {number}"
      type="date"
      value={edit @change.day}
      required
    />
    <Field
      label="Bales a week"
      aria-label="Bales a week, in change {number}"
      inputmode="decimal"
      value={edit @change.rate}
      required
    />
    <button
      type="button"
      class="ghost icon"
      aria-label="Remove change {number}"
      on.click={on.remove()}
    >
      <Icon name={icons.x}/>
    </button>
  </div>
}
