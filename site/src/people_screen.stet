// The staff's list of accounts. For anyone else the query is refused, and they get the error page.
import ../../src/account
import ../../src/people { Person }
import ../../src/roles { Role }
import ./decisions
import ./form_views { Field, SentNotice }
import ./layout { HomeLayout }
import ./person_views { Identity }

view PeopleScreen() at "/people" in HomeLayout {
  live everyone = await Server.people.list()
  live is_admin = await Server.account.is_admin()

  <title>"People"</title>
  <h1>"People"</h1>
  <ul class="list">
    for person in @everyone { <PersonRow person={person} is_admin={@is_admin}/> }
  </ul>
  <h2>"Invite someone"</h2>
  <form
    class="card"
    on.submit={
      await Server.people.invite(form)
      form.reset()
    }
  >
    <Field label="Their name" name="name" required autocomplete="off"/>
    <Field label="Their email" name="email" type="email" required autocomplete="off"/>
    <label>
      "Their role"
      <select name="role">
        for role in Role.all.filter(it => @is_admin or it is :member) key role {
          <option value={role}>{role.name}</option>
        }
      </select>
    </label>
    if @is_admin {
      <p class="muted">"An admin can demote or disable any other admin, including you."</p>
    }
    <button class="primary">"Invite"</button>
    <SentNotice is_waiting={not Server.people.invite.pending.is_empty()}/>
  </form>
}

// One button does both. If it awaited the call, a try that's in doubt would stop its next press.
action set_disabled(person_id: Text, is_disabled: Bool) {
  restart if running for person_id

  await Server.people.set_disabled(person_id, is_disabled, decisions.fresh())
}

view PersonRow(person: Person, is_admin: Bool) {
  <li tabindex="-1">
    <div>
      <Identity person={person}/>
      <small>
        {person.role.name}
        if person.is_invited { ", invited" }
      </small>
    </div>
    if person.may_change {
      for role in Role.all.filter(it => is_admin and it != person.role) key role {
        <button
          aria-label="Make {person.email} {role.name}"
          on.click={await Server.people.set_role(person.id, role, decisions.fresh())}
        >
          "Make {role.name}"
        </button>
      }
      verb = if person.is_disabled { "Enable" } else { "Disable" }
      <button
        aria-label="{verb} {person.email}"
        aria-busy={set_disabled.running_for(person.id)}
        on.click={set_disabled(person.id, not person.is_disabled)}
      >
        {verb}
      </button>
      if person.is_invited {
        <button
          aria-label="Delete {person.email}"
          on.click={await Server.people.withdraw(person.id)}
        >
          "Delete"
        </button>
      }
    }
  </li>
}
