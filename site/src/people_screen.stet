// The auditors' list of accounts. For anyone else the query is refused, and they get the error
// page.
import icons { Icon }
import extra/data_table { DataTable }
import widgets/dialog
import widgets/menus { Menu, MenuItem }
import widgets/toasts
import ../../src/account
import ../../src/factories
import ../../src/people { Person }
import ../../src/roles { Role }
import ./layout { Shell }
import ./people_dialogs { InviteDialog, MoveDialog, what_they_can_do }

view PeopleScreen() at "/people" in Shell {
  live everyone = await Server.people.list()
  live listed = await Server.factories.list()
  live me = await Server.account.me()
  live columns = [
    data_table.column("name", "Name", cell_class: "wrap"),
    data_table.column("email", "Email"),
    data_table.column("role", "Role"),
    data_table.column("factory", "Factory", filter: true, cell_class: "wrap"),
    data_table.actions_column("Actions"),
  ]
  live table = data_table.table(@everyone, person => person.id, @columns, default_sort: "name")
  var is_inviting = false
  var moving_id: Text? = none

  <title>"People"</title>
  <header>
    <h1>"People"</h1>
    <button class="primary" on.click={@is_inviting = true}>
      <Icon name={icons.user_plus}/>
      "Invite someone"
    </button>
  </header>
  <DataTable table={@table} label="People">
    view cell(person, field) {
      match field {
        "name" => <NameCell person={person}/>
        "role" => "{person.role.title}"
        "actions" => <Actions
          person={person}
          is_admin={@me.is_admin}
          on.move={@moving_id = person.id}
        />
        else => "{@table.cell_text(person, field)}"
      }
    }
  </DataTable>
  if @is_inviting {
    <InviteDialog listed={@listed} may_give_roles={@me.is_admin} on.close={@is_inviting = false}/>
  }
  if @everyone.first_where(it => it.id == @moving_id) is some(person) {
    <MoveDialog person={person} listed={@listed} on.close={@moving_id = none}/>
  }
}

view NameCell(person: Person) {
  "{person.name} "
  if person.is_invited { <span class="badge primary">"Invited"</span> }
  if person.is_disabled { <span class="badge">"Disabled"</span> }
}

view Actions(person: Person, is_admin: Bool, on.move) {
  if not person.may_change { return }
  <Menu class="ghost icon small" aria-label="Change {person.email}">
    view label() { <Icon name={icons.ellipsis}/> }
    if person.role is :contact {
      <MenuItem on.click={on.move()}>"Choose their factory"</MenuItem>
    }
    for role in Role.all.filter(it => is_admin and it != person.role) key role {
      <MenuItem on.click={await give_role(person, role)}>
        "Make {role.title.lower_ascii()}"
      </MenuItem>
    }
    <MenuItem on.click={await Server.people.set_disabled(person.id, not person.is_disabled)}>
      if person.is_disabled { "Enable" } else { "Disable" }
    </MenuItem>
    if person.is_invited {
      <MenuItem on.click={await invite_again(person)}>"Send a new link"</MenuItem>
      <MenuItem on.click={await Server.people.withdraw(person.id)}>
        "Withdraw the invitation"
      </MenuItem>
    }
  </Menu>
}

// One slip here could show a factory all the others, so this asks first.
fn give_role(person: Person, role: Role) {
  question = "Give {person.name} the role of {role.title.lower_ascii()}?"
  if await dialog.confirm(question, detail: what_they_can_do(role), accept: "Change their role") {
    await Server.people.set_role(person.id, role)
  }
}

fn invite_again(person: Person) {
  await Server.people.send_new_link(person.id)
  toasts.show("We've emailed {person.name} a new link.", kind: :success)
}
