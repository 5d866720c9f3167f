// The staff's list of accounts. For anyone else the query is refused, and they get the error page.
import avatar { Avatar }
import icons { Icon }
import widgets/dialog
import widgets/menus
import ../../src/account
import ../../src/people { Person }
import ../../src/roles { Role }
import ./layout { Field, Shell }

view PeopleScreen() at "/people" in Shell {
  live everyone = await Server.people.list()
  live is_admin = await Server.account.is_admin()

  <title>"People"</title>
  <main class="flow narrow">
    <h1>"People"</h1>
    <ul class="list">
      for person in @everyone { <PersonRow person={person} is_admin={@is_admin}/> }
    </ul>
    <h2>"Invite someone"</h2>
    <form
      class="card"
      on.submit={
        await Server.people.invite(form)
        form.reset()
      }
    >
      <Field label="Their name" name="name" required autocomplete="off"/>
      <Field label="Their email" name="email" type="email" required autocomplete="off"/>
      <label>
        "Their role"
        <select name="role">
          for role in Role.all.filter(it => @is_admin or it is :bride) key role {
            <option value={role}>{role.name}</option>
          }
        </select>
      </label>
      if @is_admin {
        <p class="muted">"An admin can demote or disable any other admin, including you."</p>
      }
      <button class="primary">"Invite"</button>
    </form>
  </main>
}

view PersonRow(person: Person, is_admin: Bool) {
  <li tabindex="-1">
    <Avatar name={person.name}/>
    <div>{person.name}<small>{person.email}</small></div>
    if person.is_disabled { <span class="badge danger">"disabled"</span> }
    <span class="badge" class.primary={person.role is not :bride}>
      {person.role.name}
      if person.is_invited { ", not joined yet" }
    </span>
    if person.may_change { <PersonMenu person={person} is_admin={is_admin}/> }
  </li>
}

view PersonMenu(person: Person, is_admin: Bool) {
  action give_role(role: Role) {
    skip if running

    if person.role is :bride {
      detail = "They'll be able to see every bride's measurements."
      if not await dialog.confirm(
        "Make {person.name} {role.name}?",
        detail: detail,
        accept: "Give the role",
      ) {
        return
      }
    }

    await Server.people.set_role(person.id, role)
  }

  <menus.Menu class="ghost icon" aria-label="Manage {person.email}">
    view label() { <Icon name={icons.ellipsis}/> }
    for role in Role.all.filter(it => is_admin and it != person.role) key role {
      <menus.MenuItem on.click={give_role(role)}>"Make {role.name}"</menus.MenuItem>
    }
    <menus.MenuItem on.click={Server.people.set_disabled(person.id, not person.is_disabled)}>
      if person.is_disabled { "Enable" } else { "Disable" }
    </menus.MenuItem>
    if person.is_invited {
      <menus.MenuItem on.click={Server.people.withdraw(person.id)}>"Delete"</menus.MenuItem>
    }
  </menus.Menu>
}
