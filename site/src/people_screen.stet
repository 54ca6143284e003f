// The coordinator's list of accounts.
import icons { Icon }
import extra/data_table { DataTable }
import widgets/menus
import ../../src/people { Person }
import ./layout { Shell }
import ./people_forms { AssignmentDialog, InvitationDialog }
import ../../src/districts

view PeopleScreen() at "/people" in Shell {
  live everyone = await Server.people.list()
  live places = await Server.districts.list()
  live columns = [
    data_table.column("name", "Name"),
    data_table.column("email", "Email"),
    data_table.column("assignment.role", "Role"),
    data_table.column("district", "District"),
    data_table.column("account", "Account", has_data: false),
    data_table.actions_column("Manage"),
  ]
  live table = data_table.table(@everyone, person => person.id, @columns, default_sort: "name")
  var is_inviting = false
  var assigning_id: Text? = none

  <title>"People"</title>
  <header>
    <hgroup>
      <h1>"People"</h1>
      <p>"An officer sees and acts for the one district that they're posted to."</p>
    </hgroup>
    <button class="primary" on.click={@is_inviting = true}>
      <Icon name={icons.user_plus}/>"Invite someone"
    </button>
  </header>
  <DataTable table={@table} label="People">
    view cell(person, field) {
      match field {
        "assignment.role" => "{person.assignment.role.label}"
        "district" => <Posting person={person}/>
        "account" => <AccountStatus person={person}/>
        "actions" => <PersonMenu person={person} on.assign={@assigning_id = person.id}/>
        else => "{@table.cell_text(person, field)}"
      }
    }
  </DataTable>
  if @is_inviting {
    <InvitationDialog places={@places} on.close={@is_inviting = false}/>
  }
  if @everyone.first_where(person => person.id == @assigning_id) is some(person) {
    <AssignmentDialog person={person} places={@places} on.close={@assigning_id = none}/>
  }
}

view Posting(person: Person) {
  if person.assignment.role is :coordinator {
    <span class="muted">"Whole state"</span>
  } else if person.district.is_empty() {
    <span class="badge warning">"Not posted"</span>
  } else {
    {person.district}
  }
}

view AccountStatus(person: Person) {
  if person.is_disabled {
    <span class="status">"Disabled"</span>
  } else if person.is_invited {
    <span class="status warning">"Invited"</span>
  } else {
    <span class="status success">"Active"</span>
  }
}

view PersonMenu(person: Person, on.assign) {
  if not person.may_change { return }

  <menus.Menu class="ghost icon small" aria-label="Manage {person.email}">
    view label() { <Icon name={icons.ellipsis}/> }
    <menus.MenuItem on.click={on.assign()}>"Change role or district"</menus.MenuItem>
    <menus.MenuItem on.click={Server.people.set_disabled(person.id, not person.is_disabled)}>
      if person.is_disabled { "Enable" } else { "Disable" }
    </menus.MenuItem>
    if person.is_invited {
      <menus.MenuItem on.click={Server.people.withdraw(person.id)}>
        "Withdraw invitation"
      </menus.MenuItem>
    }
  </menus.Menu>
}
