// The admins' list of accounts. For anyone else the query is refused, and they get the error page.
import avatar { Avatar }
import icons { Icon }
import widgets/menus
import widgets/toasts
import ../../share/direction { isolated }
import ../../src/people { Person }
import ../../src/roles { Role }
import ./form_parts { Field, FormButtons, FormDialog }
import ./layout { Shell }

table duties(role: Role) -> Str {
  :viewer    => "Reads the register, and changes nothing."
  :developer => "Records what each calculator really uses."
  :analyst   => "Enters official values, and reviews wrong days."
  :admin     => "Invites people, and can demote or disable anyone else."
}

view PeopleScreen() at "/people" in Shell {
  live everyone = await Server.people.list()
  var is_inviting = false

  <title>"People"</title>
  <header>
    <hgroup>
      <h1>"People"</h1><p>"Each person has one role, and all can read the register."</p>
    </hgroup>
    <button class="primary" on.click={@is_inviting = true}>
      <Icon name={icons.plus}/>
      "Invite someone"
    </button>
  </header>
  <ul class="list">
    for person in @everyone { <PersonRow person={person}/> }
  </ul>
  if @is_inviting { <InviteDialog on.close={@is_inviting = false}/> }
}

view PersonRow(person: Person) {
  <li tabindex="-1">
    <Avatar name={person.name}/>
    <div>{isolated(person.name)}<small>{person.email}</small></div>
    if person.is_invited { <span class="badge warning">"Invited"</span> }
    if person.is_disabled { <span class="badge danger">"Disabled"</span> }
    <span class="badge role">{person.role.name}</span>
    <menus.Menu
      class="ghost icon"
      aria-label="Change {person.email}"
      disabled={not person.may_change}
    >
      view label() { <Icon name={icons.ellipsis}/> }
      for role in Role.all if role != person.role {
        <menus.MenuItem on.click={Server.people.set_role(person.id, role)}>
          "Make {role.name}"
        </menus.MenuItem>
      }
      <menus.MenuItem on.click={Server.people.set_disabled(person.id, not person.is_disabled)}>
        if person.is_disabled { "Enable" } else { "Disable" }
      </menus.MenuItem>
      if person.is_invited {
        <menus.MenuItem on.click={Server.people.withdraw(person.id)}>
          "Withdraw the invitation"
        </menus.MenuItem>
      }
    </menus.Menu>
  </li>
}

view InviteDialog(on.close) {
  var role: Role? = none

  <FormDialog title="Invite someone" on.close={on.close()}>
    <form
      on.submit={
        await Server.people.invite(form)
        toasts.show("The invitation is on its way.", kind: :success)
        on.close()
      }
    >
      <Field label="Their name" name="name" required autocomplete="off" autofocus/>
      <Field label="Their email" name="email" type="email" required autocomplete="off"/>
      <label>
        "Their role"
        <select name="role" aria-label="Their role" value={edit @role} required>
          <option value="">"Choose a role"</option>
          for choice in Role.all { <option value={choice.name}>{choice.name}</option> }
        </select>
        if @role is some(chosen) { <small>{duties(chosen)}</small> }
      </label>
      <FormButtons accept="Invite" on.cancel={on.close()}/>
    </form>
  </FormDialog>
}
