// The teacher's list of accounts, where each employee is given their regular group.
import avatar { Avatar }
import fields
import icons { Icon }
import extra/data_table { DataTable }
import widgets/dialog
import widgets/menus
import ../../share/presses
import ../../src/account
import ../../src/groups { GroupLabel }
import ../../src/people { Person }
import ../../src/roles { Role }
import ./invite_dialog { InviteDialog }
import ./layout { GroupTag, Shell }

// The table sorts and filters by `group`.
data PersonRow { person: Person, group: Text }

PersonRow is fields.Fields

view PeopleScreen() at "/people" in Shell {
  live everyone = await Server.people.list()
  live all_groups = await Server.groups.list()
  live me = await Server.account.me()
  live rows =
    @everyone.map(person => PersonRow { person, group: person.group?.name else "No group" })
  live columns = [
    data_table.column("person.name", "Name"),
    data_table.column("person.email", "Email", cell_class: "wide-only"),
    data_table.column("group", "Regular group", filter: true),
    data_table.column("person.role", "Role"),
    data_table.actions_column("Account"),
  ]
  live table = data_table.table(@rows, row => row.person.id, @columns, default_sort: "person.name")
  var is_inviting = false

  <title>"People"</title>
  <header>
    <hgroup>
      <h1>"People"</h1>
      <p>"Each employee has a seat in every coming session of their regular group."</p>
    </hgroup>
    <button class="primary" on.click={@is_inviting = true}>"Invite someone"</button>
  </header>
  <DataTable table={@table} label="Accounts">
    view cell(row, field) {
      match field {
        "person.name" => <NameCell person={row.person}/>
        "group" => <GroupPicker person={row.person} choices={@all_groups.map(it => it.label)}/>
        "actions" => <AccountMenu person={row.person} is_admin={@me.is_admin}/>
        else => "{@table.cell_text(row, field)}"
      }
    }
  </DataTable>
  if @is_inviting {
    <InviteDialog is_admin={@me.is_admin} on.close={@is_inviting = false}/>
  }
}

view NameCell(person: Person) {
  <span class="row">
    <Avatar name={person.name}/>
    <a href="/people/{person.id}">{person.name}</a>
    if person.is_invited { <span class="badge">"Invited"</span> }
    if person.is_disabled { <span class="badge danger">"Disabled"</span> }
  </span>
}

view GroupPicker(person: Person, choices: List<GroupLabel>) {
  fn move_to(group: GroupLabel?) {
    if group == person.group { return }
    if person.group is some(current) {
      question = "Take {person.name} out of {current.name}?"
      detail = "They lose their seats in its coming sessions, and any makeups that they've booked."
      if not await dialog.confirm(question, detail: detail, accept: "Change group") { return }
    }

    await Server.people.set_group(person.id, group?.id, _press: presses.new_id())
  }

  <menus.Select class="small" aria-label="{person.name}'s group" disabled={person.is_disabled}>
    view label() {
      if person.group is some(group) {
        <GroupTag group={group}/>
      } else {
        <span class="muted">"Choose a group"</span>
      }
    }
    for group in choices {
      <menus.Option selected={person.group == group} on.click={await move_to(group)}>
        <GroupTag group={group}/>
      </menus.Option>
    }
    <menus.Option selected={person.group is none} on.click={await move_to(none)}>
      "No group"
    </menus.Option>
  </menus.Select>
}

view AccountMenu(person: Person, is_admin: Bool) {
  fn disable() {
    question = "Disable {person.name}'s account?"
    detail = "They can no longer sign in, and come off the lists of all coming sessions."
    if await dialog.confirm(question, detail: detail, accept: "Disable", is_destructive: true) {
      await Server.people.set_disabled(person.id, true, _press: presses.new_id())
    }
  }

  if not person.may_change { return }
  <menus.Menu class="ghost icon" aria-label="Manage {person.email}">
    view label() { <Icon name={icons.ellipsis}/> }
    for role in Role.all.filter(it => is_admin and it != person.role) key role {
      <menus.MenuItem
        on.click={await Server.people.set_role(person.id, role, _press: presses.new_id())}
      >
        "Make {role.name}"
      </menus.MenuItem>
    }
    if person.is_disabled {
      <menus.MenuItem
        on.click={await Server.people.set_disabled(person.id, false, _press: presses.new_id())}
      >
        "Enable account"
      </menus.MenuItem>
    } else {
      <menus.MenuItem on.click={await disable()}>"Disable account"</menus.MenuItem>
    }
    if person.is_invited {
      <menus.MenuItem on.click={await Server.people.withdraw(person.id)}>
        "Withdraw invitation"
      </menus.MenuItem>
    }
  </menus.Menu>
}
