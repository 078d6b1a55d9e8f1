// A load in a list, with the buttons that this person may use on it.
import calls
import icons { Icon }
import locale
import time { Date }
import widgets/dialog
import widgets/menus
import widgets/toasts
import ../../src/account { Contact }
import ../../src/loads { Ticket, Trail, UndonePickup }
import ../../src/records { Pickup }
import ./load_forms { PickupFields }
import ./parts { Address, DialogButtons, FormDialog, Handler }
import ./words

// `owner` is for the farm's lists, where collected loads are under a heading and need no badge.
pub view LoadRow(
  load: Ticket,
  today: Date,
  may_collect: Bool,
  trail: Trail,
  owner: Contact? = none,
) {
  Ticket { day, bales, requested_bales, .. } = load

  <li class.waiting={load.status is :waiting} tabindex="-1">
    <time class="leaf" datetime="{day}">
      <span>{locale.date(day, :short_weekday)}</span>
      <b>{words.day(day)}</b>
    </time>
    <div>
      <p>
        <strong>{words.bales(bales)}</strong>
        if owner is some(contact) {
          " for " <a href="/owners/{load.owner_id}">{contact.name}</a>
        }
        if owner is none or load.status is :waiting { <StatusBadge load={load} today={today}/> }
      </p>
      if owner is some(contact) { <Address contact={contact}/> }
      if bales != requested_bales { <small>"{words.bales(requested_bales)} requested"</small> }
      if not load.note.is_blank() { <small class="written">{load.note}</small> }
      if trail.marked_by is some(marker) { <small>"Marked by " <Handler contact={marker}/></small> }
      for undone in trail.undos { <UndoRecord undone={undone}/> }
    </div>
    <LoadButtons load={load} today={today} may_collect={may_collect}/>
  </li>
}

pub view UndoRecord(undone: UndonePickup) {
  Pickup { day, bales } = undone.pickup

  <small class="undo">
    "On {words.day(undone.day)}, "
    <Handler contact={undone.author}/>
    " undid a pickup of {words.bales(bales)} on {words.day(day)}"
    if undone.marked_by is some(marker) { ", which " <Handler contact={marker}/> " had marked" }
    "."
  </small>
}

fn is_overdue(load: Ticket, today: Date) -> Bool { load.day < today }

view StatusBadge(load: Ticket, today: Date) {
  " "
  match load.status {
    :waiting if is_overdue(load, today) => <span class="badge danger">"Overdue"</span>
    :waiting if load.day == today => <span class="badge waiting">"Today"</span>
    :waiting => <span class="badge waiting">"Waiting"</span>
    :collected(_) => <span class="badge">"Collected"</span>
    :canceled => <span class="badge">"Canceled"</span>
    :canceled_by_farm => <span class="badge warning">"Canceled by the farm"</span>
  }
}

view LoadButtons(load: Ticket, today: Date, may_collect: Bool) {
  live decision = calls.deciding_on(load)
  var is_form_open = false
  var suggests_today = false

  fn open_form(with_today: Bool) {
    @is_form_open = true
    @suggests_today = with_today
  }

  // With no `pickup`, the server marks the load as it was requested, on the farm's day.
  fn collect(pickup: Pickup?) {
    bales = pickup?.bales else load.bales
    await Server.loads.collect(@decision.seen, pickup)
    @is_form_open = false
    toasts.show("Marked {words.bales(bales)} collected.", kind: :success)
  }

  // While either of these two is unanswered, the load isn't sent again.
  action collect_as_requested() {
    skip if running

    if not collect_as_entered.running { await collect(none) }
  }

  action collect_as_entered(pickup: Pickup) {
    skip if running

    if not collect_as_requested.running { await collect(pickup) }
  }

  // An overdue load may have left on any day, and a plan that has counted it needs the true one.
  fn mark() {
    if is_overdue(load, today) { open_form(with_today: false) } else { collect_as_requested() }
  }

  action cancel() {
    skip if running

    is_sure = await dialog.confirm(
      "Cancel this load of {words.bales(load.bales)}?",
      detail: "The hay stays reserved, and can be requested again.",
      accept: "Cancel the load",
      decline: "Keep it",
      is_destructive: true,
    )

    if is_sure { await Server.loads.cancel(@decision.seen) }
  }

  action undo() {
    skip if running

    is_sure = await dialog.confirm(
      "Undo the pickup of {words.bales(load.bales)} on {words.day(load.day)}?",
      detail: "The hay counts as in the barn again, and the load goes back to waiting. The book keeps a record of this.",
      accept: "Undo the pickup",
      decline: "Keep it",
    )

    if is_sure { await Server.loads.undo(@decision.seen) }
  }

  <span class="row buttons">
    match load.status {
      :waiting if may_collect => {
        <button on.click={mark()}>
          <Icon name={icons.check}/>"Mark collected"
        </button>
        <menus.Menu class="ghost icon" aria-label="More">
          view label() { <Icon name={icons.ellipsis}/> }
          <menus.MenuItem on.click={open_form(with_today: true)}>
            "Different count or day…"
          </menus.MenuItem>
          <menus.MenuItem on.click={cancel()}>"Cancel load…"</menus.MenuItem>
        </menus.Menu>
      }
      :waiting => <button class="ghost" on.click={cancel()}>"Cancel"</button>
      :collected(_) if may_collect => <button class="ghost" on.click={undo()}>"Undo"</button>
      else => {}
    }
  </span>
  if @is_form_open {
    <FormDialog title="What was collected?" on.close={@is_form_open = false}>
      <form key={load.id} on.submit={collect_as_entered(form)}>
        <PickupFields day={if @suggests_today { today } else { none }} bales={load.bales}/>
        <DialogButtons accept="Save" on.close={@is_form_open = false}/>
      </form>
    </FormDialog>
  }
}
