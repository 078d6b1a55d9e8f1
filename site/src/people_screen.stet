// The farm's list of accounts. For an owner the query is refused, and they get the error page.
import avatar { Avatar }
import icons { Icon }
import widgets/menus
import ../../src/account
import ../../src/people { Person }
import ../../src/roles { Role }
import ./layout { Field, Shell }

view PeopleScreen() at "/people" in Shell {
  live everyone = await Server.people.list()
  live me = await Server.account.me()

  <title>"People"</title>
  <header>
    <hgroup>
      <h1>"People"</h1>
      <p>"Choose a name to see their hay, or to take an order for them."</p>
    </hgroup>
  </header>
  <div class="columns uneven">
    <ul class="list people">
      for person in @everyone { <PersonRow person={person} is_farmer={@me.is_farmer}/> }
    </ul>
    <InviteForm is_farmer={@me.is_farmer}/>
  </div>
}

view PersonRow(person: Person, is_farmer: Bool) {
  <li tabindex="-1">
    <Avatar name={person.name}/>
    <div><a href="/owners/{person.id}">{person.name}</a><small>{person.email}</small></div>
    if person.role is not :owner { <span class="badge primary">{person.role.name}</span> }
    if person.is_invited { <span class="badge">"invited"</span> }
    if person.is_disabled { <span class="badge danger">"disabled"</span> }
    if person.may_change { <PersonMenu person={person} is_farmer={is_farmer}/> }
  </li>
}

view PersonMenu(person: Person, is_farmer: Bool) {
  <menus.Menu class="ghost icon" aria-label="Manage {person.email}">
    view label() { <Icon name={icons.ellipsis}/> }
    for role in Role.all if is_farmer and role != person.role {
      <menus.MenuItem on.click={await Server.people.set_role(person.id, role)}>
        "Make {role.name}"
      </menus.MenuItem>
    }
    <menus.MenuItem on.click={await Server.people.set_disabled(person.id, not person.is_disabled)}>
      if person.is_disabled { "Enable" } else { "Disable" }
    </menus.MenuItem>
    if person.is_invited {
      <menus.MenuItem on.click={await Server.people.withdraw(person.id)}>
        "Withdraw invitation"
      </menus.MenuItem>
    }
  </menus.Menu>
}

view InviteForm(is_farmer: Bool) {
  <form
    class="card"
    on.submit={
      await Server.people.invite(form)
      form.reset()
    }
  >
    <h2>"Invite someone"</h2>
    <Field label="Their name" name="name" required autocomplete="off"/>
    <Field label="Their email" name="email" type="email" required autocomplete="off"/>
    <label>
      "Their role"
      <select name="role">
        for role in Role.all if is_farmer or role is :owner {
          <option value={role}>{role.name}</option>
        }
      </select>
    </label>
    if is_farmer {
      <p class="muted">
        "An owner buys hay, and a farmhand marks loads collected. A farmer can do everything, even demote you."
      </p>
    }
    <button class="primary">"Invite"</button>
  </form>
}
