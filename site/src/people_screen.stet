// The managers' list of accounts. For anyone else the query is refused, and they get the error
// page.
import avatar { Avatar }
import icons { Icon }
import widgets/menus
import widgets/toasts
import ../../share/roles { Role }
import ../../src/people { Person }
import ./layout { Field, Shell }
import ./parts { InvitedBadge }
import ./presses { Presses }

view PeopleScreen() at "/people" in Shell {
  live everyone = await Server.people.list()

  <title>"People"</title>
  <hgroup>
    <h1>"People"</h1>
    <p>
      "Give each person a role here, and then put them on the team of each store where they work."
    </p>
  </hgroup>
  <div class="columns">
    <ul class="list wide">
      for person in @everyone { <PersonRow person={person}/> }
    </ul>
    <div><InviteForm/></div>
  </div>
}

view InviteForm() {
  <form
    class="card"
    on.submit={
      await Server.people.invite(form)
      form.reset()
      toasts.show("The invitation is on its way.", kind: :success)
    }
  >
    <h2>"Invite someone"</h2>
    <Field label="Their name" name="name" required autocomplete="off"/>
    <Field label="Their email" name="email" type="email" required autocomplete="off"/>
    <label>
      "Their role"
      <select name="role">
        for role in Role.all { <option value={role}>{role.label}</option> }
      </select>
    </label>
    <p class="muted">"A manager can demote or disable any other manager, including you."</p>
    <button class="primary">"Invite"</button>
  </form>
}

view PersonRow(person: Person) {
  <li tabindex="-1">
    <Avatar name={person.name}/>
    <div>{person.name}<small>{person.email}</small></div>
    if person.is_invited { <InvitedBadge/> }
    if person.is_disabled { <span class="badge danger">"Disabled"</span> }
    if person.may_change {
      <PersonMenu person={person}/>
    } else {
      <span class="muted">"{person.role.label} (you)"</span>
    }
  </li>
}

type Change = role(Role) | disabled(Bool)

view PersonMenu(person: Person) {
  var presses = Presses<Change> {}

  task send {
    restart on @presses.count

    change = @presses.latest else return
    match change {
      :role(role) => await Server.people.set_role(person.id, role)
      :disabled(is_disabled) => await Server.people.set_disabled(person.id, is_disabled)
    }
  }

  <menus.Menu aria-label="{person.role.label}: change {person.email}">
    view label() { {person.role.label} <Icon name={icons.chevron_down}/> }
    for role in Role.all {
      <menus.RadioItem checked={role == person.role} on.click={@presses.add(:role(role))}>
        "Make {role.name}"
      </menus.RadioItem>
    }
    <menus.MenuItem on.click={@presses.add(:disabled(not person.is_disabled))}>
      if person.is_disabled { "Enable" } else { "Disable" }
    </menus.MenuItem>
    if person.is_invited {
      <menus.MenuItem on.click={await Server.people.withdraw(person.id)}>
        "Withdraw the invitation"
      </menus.MenuItem>
    }
  </menus.Menu>
}
