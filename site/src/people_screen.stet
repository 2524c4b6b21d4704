// The list of accounts. For a reporter the query is refused, and they get the error page.
import avatar { Avatar }
import editing { Draft }
import icons { Icon }
import widgets/dialog
import widgets/menus
import widgets/toasts
import ../../src/account { UserName }
import ../../src/people { Person }
import ../../src/roles { Role }
import ./layout { Field, Shell }

view PeopleScreen() at "/people" in Shell {
  live everyone = await Server.people.list()
  live me = await Server.account.me()
  live is_admin = @me.role is :admin

  <title>"People"</title>
  <hgroup>
    <h1>"People"</h1>
    <p>"Reporters keep logs, coordinators decide on them, and admins also give out roles."</p>
  </hgroup>
  <div class="people">
    <ul class="list">
      for person in @everyone { <PersonRow person={person} is_admin={@is_admin}/> }
    </ul>
    <InviteForm is_admin={@is_admin}/>
  </div>
}

view InviteForm(is_admin: Bool) {
  <form
    class="card"
    on.submit={
      await Server.people.invite(form)
      form.reset()
      toasts.show("They'll get an email with a link to choose a password.", kind: :success)
    }
  >
    <h2>"Invite someone"</h2>
    <Field label="Their name" name="name" required autocomplete="off"/>
    <Field label="Their email" name="email" type="email" required autocomplete="off"/>
    <label>
      "Their role"
      <select name="role">
        for role in Role.all.filter(it => is_admin or it is :reporter) key role {
          <option value={role}>{role.name}</option>
        }
      </select>
    </label>
    if is_admin {
      <p class="muted">"An admin can demote or disable any other admin, including you."</p>
    }
    <button class="primary">"Invite"</button>
  </form>
}

view PersonRow(person: Person, is_admin: Bool) {
  var is_renaming = false

  <li tabindex="-1">
    <Avatar name={person.name}/>
    <div>{person.name}<small>{person.email}</small></div>
    if person.is_disabled {
      <span class="badge danger">"Disabled"</span>
    } else if person.is_invited {
      <span class="badge warning">"Invited"</span>
    }
    <span class="badge" class.primary={person.role is not :reporter}>{person.role.name}</span>
    if person.may_change {
      <PersonMenu person={person} is_admin={is_admin} on.rename={@is_renaming = true}/>
    }
    if @is_renaming {
      <NameDialog person={person} on.close={@is_renaming = false}/>
    }
  </li>
}

view NameDialog(person: Person, on.close) {
  var draft = Draft<UserName>.of(person.name)

  <dialog.Dialog aria-label="Correct a name" on.close={on.close()}>
    <form
      edits={edit @draft}
      key={person.id}
      on.submit={
        await Server.people.rename_reporter(person.id, form)
        on.close()
      }
    >
      <h2>"Correct a name"</h2>
      <p class="muted">"Every log and statement will show the new name, even in closed weeks."</p>
      <Field label="Right name" value={edit @draft} required autocomplete="off"/>
      <footer>
        <button class="primary">"Save"</button>
        <button type="button" on.click={on.close()}>"Cancel"</button>
      </footer>
    </form>
  </dialog.Dialog>
}

view PersonMenu(person: Person, is_admin: Bool, on.rename) {
  <menus.Menu class="ghost icon" aria-label="Change {person.email}">
    view label() { <Icon name={icons.ellipsis}/> }
    if person.may_rename {
      <menus.MenuItem on.click={on.rename()}>"Correct their name…"</menus.MenuItem>
    }
    for role in Role.all.filter(it => is_admin and it != person.role) key role {
      <menus.MenuItem on.click={await Server.people.set_role(person.id, role)}>
        "Make {role.name}"
      </menus.MenuItem>
    }
    <menus.MenuItem on.click={await Server.people.set_disabled(person.id, not person.is_disabled)}>
      if person.is_disabled { "Enable" } else { "Disable" }
    </menus.MenuItem>
    if person.is_invited {
      <menus.MenuItem on.click={await Server.people.withdraw(person.id)}>
        "Withdraw the invitation"
      </menus.MenuItem>
    }
  </menus.Menu>
}
