// The editors' list of accounts. For anyone else the query is refused, and they get the error page.
import extra/data_table { DataTable }
import ../../share/removed
import ../../src/account
import ../../src/people { Person }
import ../../src/roles { Role }
import ../../src/takedowns
import ./layout { Field, Shell }
import ./take_down_button { TakeDownButton }

view PeopleScreen() at "/people" in Shell {
  live everyone = await Server.people.list()
  live is_admin = await Server.account.is_admin()
  live columns = [
    data_table.column("name", "Name"),
    data_table.column("email", "Email"),
    data_table.column("role", "Role", filter: true),
    data_table.actions_column("Actions", width: 560),
  ]
  live table = data_table.table(@everyone, person => person.id, @columns, default_sort: "name")

  <title>"People · The Follow-Up"</title>
  <h1>"People"</h1>
  <DataTable table={@table} label="People">
    view cell(person, field) {
      match field {
        "actions" => if person.may_change { <Actions person={person} is_admin={@is_admin}/> }
        "role" => {
          {person.role.name}
          if person.is_invited { ", invited" }
          if person.is_disabled { ", disabled" }
        }
        else => "{@table.cell_text(person, field)}"
      }
    }
  </DataTable>
  <h2>"Invite someone"</h2>
  <InvitationForm is_admin={@is_admin}/>
}

view InvitationForm(is_admin: Bool) {
  <form
    class="card"
    on.submit={
      await Server.people.invite(form)
      form.reset()
    }
  >
    <Field label="Their name" name="name" required autocomplete="off"/>
    <Field label="Their email" name="email" type="email" required autocomplete="off"/>
    <label>
      "Their role"
      <select name="role">
        for role in Role.all.filter(it => is_admin or it is :member) key role {
          <option value={role}>{role.name}</option>
        }
      </select>
    </label>
    if is_admin {
      <p class="muted">"An admin can demote or disable any other admin, including you."</p>
    }
    <button class="primary">"Invite"</button>
  </form>
}

view Actions(person: Person, is_admin: Bool) {
  <div class="row">
    for role in Role.all.filter(it => is_admin and it != person.role) key role {
      <button
        class="small"
        aria-label="Make {person.email} {role.name}"
        on.click={await Server.people.set_role(person.id, role)}
      >
        "Make {role.name}"
      </button>
    }
    verb = if person.is_disabled { "Enable" } else { "Disable" }
    <button
      class="small"
      aria-label="{verb} {person.email}"
      on.click={await Server.people.set_disabled(person.id, not person.is_disabled)}
    >
      {verb}
    </button>
    if person.name != removed.name {
      <TakeDownButton
        what="name"
        words={person.name}
        class="small"
        aria-label="Take down name of {person.email}"
        on.confirm={await Server.takedowns.name(person.id, value)}
      />
    }
    if person.is_invited {
      <button
        class="small"
        aria-label="Delete {person.email}"
        on.click={await Server.people.withdraw(person.id)}
      >
        "Delete"
      </button>
    }
  </div>
}
