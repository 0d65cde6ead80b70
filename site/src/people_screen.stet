// The list of accounts. For a reviewer the query is refused, and they get the error page.
import icons { Icon }
import extra/data_table
import widgets/menus
import widgets/toasts
import ../../src/account
import ../../src/people { Person }
import ../../src/roles { Role }
import ./layout { Field, Shell }

view PeopleScreen() at "/people" in Shell {
  live everyone = await Server.people.list()
  live is_admin = await Server.account.is_admin()

  <title>"People"</title>
  <header>
    <hgroup>
      <h1>"People"</h1>
      <p>"Reviewers judge ads blind. Analysts and admins see the rankings, so they don't judge."</p>
    </hgroup>
  </header>
  <div class="columns">
    <section class="wide">
      <h2>"Everyone"</h2>
      if not @is_admin {
        <p class="muted">"Ask an admin to invite someone, or to change an account."</p>
      }
      <PeopleTable everyone={@everyone}/>
    </section>
    if @is_admin {
      <section>
        <h2>"Invite someone"</h2>
        <InviteForm/>
      </section>
    }
  </div>
}

view PeopleTable(everyone: List<Person>) {
  live columns = [
    data_table.column("name", "Name", also_shows: ["email"]),
    data_table.column("role", "Role"),
    data_table.actions_column("Actions"),
  ]
  live table = data_table.table(everyone, person => person.id, @columns, default_sort: "name")

  <data_table.Table table={@table} label="People">
    view cell(person, field) {
      match field {
        "name" => <div class="two-lines"><b>{person.name}</b> <small>{person.email}</small></div>
        "role" => <div class="row">
          <span class="badge">{person.role.name}</span>
          if person.is_invited { <span class="badge warning">"invited"</span> }
          if person.is_disabled { <span class="badge danger">"disabled"</span> }
        </div>
        else => if person.may_change { <PersonMenu person={person}/> }
      }
    }
  </data_table.Table>
  <data_table.Footer table={@table}/>
}

view PersonMenu(person: Person) {
  <menus.Menu class="ghost icon" aria-label="Change {person.email}">
    view label() { <Icon name={icons.ellipsis}/> }
    for role in Role.all.filter(it => it != person.role) key role {
      <menus.MenuItem on.click={Server.people.set_role(person.id, role)}>
        "Make {role.name}"
      </menus.MenuItem>
    }
    <menus.MenuItem on.click={Server.people.set_disabled(person.id, not person.is_disabled)}>
      if person.is_disabled { "Enable" } else { "Disable" }
    </menus.MenuItem>
    if person.is_invited {
      <menus.MenuItem on.click={Server.people.withdraw(person.id)}>
        "Withdraw invitation"
      </menus.MenuItem>
    }
  </menus.Menu>
}

view InviteForm() {
  <form
    on.submit={
      await Server.people.invite(form)
      form.reset()
      toasts.show("Their invitation is on its way.", kind: :success)
    }
  >
    <Field label="Their name" name="name" required autocomplete="off"/>
    <Field label="Their email" name="email" type="email" required autocomplete="off"/>
    <label>
      "Their role"
      <select name="role">
        for role in Role.all key role {
          <option value={role}>{role.name}</option>
        }
      </select>
    </label>
    <p class="muted">"An admin can demote or disable any other admin, including you."</p>
    <button class="primary">"Invite"</button>
  </form>
}
