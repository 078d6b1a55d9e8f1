// Small pieces that several screens draw.
import time { Date }
import widgets/dialog
import ../../src/account { Contact }
import ./layout { Field }
import ./words

pub view FormDialog(title: Str, hint: Str = "", on.close, children: view()) {
  <dialog.Dialog class="form-dialog" aria-label={title} on.close={on.close()}>
    <div class="stack">
      <hgroup>
        <h2>{title}</h2>
        if not hint.is_empty() { <p>{hint}</p> }
      </hgroup>
      children()
    </div>
  </dialog.Dialog>
}

pub view DialogButtons(accept: Str, on.close) {
  <footer>
    <button type="button" on.click={on.close()}>"Cancel"</button>
    <button class="primary">{accept}</button>
  </footer>
}

// This has no `max`, since the server knows the current limit and explains it.
pub view BalesField(label: Str = "Bales", suggested: Int = 0) {
  <Field
    label={label}
    name="bales"
    type="number"
    inputmode="numeric"
    value={if suggested > 0 { "{suggested}" } else { "" }}
    required
  />
}

// Goes under a name.
pub view Address(contact: Contact) {
  if contact.email is some(email) { <small class="address">{email}</small> }
}

// Without the bdi, a name could turn the rest of its sentence backward.
pub view Handler(contact: Contact) {
  <bdi>{contact.name}</bdi>
  if contact.email is some(email) { " ({email})" }
}

pub view RecountWarning(recounted_on: Date) {
  <p class="alert warning">
    "A pickup has changed since the recount of {words.day(recounted_on)}, which may already have allowed for it. Count the barn again."
  </p>
}
