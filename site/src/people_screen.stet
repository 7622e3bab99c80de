// The admin's list of accounts. For anyone else the query is refused, and they get the error page.
import icons { Icon }
import extra/data_table
import widgets/menus
import ../../src/oil_fields
import ../../src/people { Account }
import ./people_forms { InviteDialog, PostDialog }
import ./shell { Shell }

view PeopleScreen() at "/people" in Shell {
  live everyone = await Server.people.list()
  live known_fields = await Server.oil_fields.list()
  live table = data_table.table(@everyone, it => it.id, [
    data_table.column("name", "Name", also_shows: ["email"]),
    data_table.column("title", "Post", filter: true),
    data_table.column("workplace", "Field or firm", filter: true),
    data_table.column("role", "Account"),
    data_table.actions_column("Actions", width: 170),
  ])
  live unplaced = @everyone.count(it => it.post is :unplaced and not it.is_disabled)
  var is_inviting = false
  var placing_id: Text? = none

  <title>"People"</title>
  <header>
    <hgroup>
      <h1>"People"</h1>
      <p>"A person's post decides when a listing reaches them, and what they can do with it."</p>
    </hgroup>
    <button class="primary" on.click={@is_inviting = true}>
      <Icon name={icons.user_plus}/>"Invite someone"
    </button>
  </header>
  if @unplaced > 0 {
    <p class="alert warning">
      "{@unplaced.with_noun("person is", "people are")} waiting for a post."
    </p>
  }
  <data_table.DataTable table={@table} label="People">
    view cell(person, column) {
      match column {
        "name" => <div class="two-lines"><b>{person.name}</b><small>{person.email}</small></div>
        "title" => <span class.warning={person.post is :unplaced}>{person.title}</span>
        "role" => <AccountBadges person={person}/>
        "actions" => <AccountActions person={person} on.place={@placing_id = person.id}/>
        else => "{@table.cell_text(person, column)}"
      }
    }
  </data_table.DataTable>
  if @is_inviting {
    <InviteDialog known_fields={@known_fields} on.close={@is_inviting = false}/>
  }
  if @everyone.first_where(it => it.id == @placing_id) is some(person) {
    <PostDialog person={person} known_fields={@known_fields} on.close={@placing_id = none}/>
  }
}

view AccountBadges(person: Account) {
  <span class="row">
    if person.role is :admin { <span class="badge primary">"Admin"</span> }
    if person.is_invited { <span class="badge">"Invited"</span> }
    if person.is_disabled { <span class="badge danger">"Disabled"</span> }
  </span>
}

view AccountActions(person: Account, on.place) {
  <span class="row">
    <button class="small" aria-label="Set post of {person.email}" on.click={on.place()}>
      "Set post"
    </button>
    if person.may_change {
      <menus.Menu class="ghost icon small" aria-label="More for {person.email}">
        view label() { <Icon name={icons.ellipsis}/> }
        if person.role is :admin {
          <menus.MenuItem on.click={await Server.people.set_role(person.id, :member)}>
            "Remove as admin"
          </menus.MenuItem>
        } else {
          <menus.MenuItem on.click={await Server.people.set_role(person.id, :admin)}>
            "Make an admin"
          </menus.MenuItem>
        }
        <menus.MenuItem
          on.click={await Server.people.set_disabled(person.id, not person.is_disabled)}
        >
          if person.is_disabled { "Enable" } else { "Disable" }
        </menus.MenuItem>
        if person.is_invited {
          <menus.MenuItem on.click={await Server.people.withdraw(person.id)}>
            "Withdraw invitation"
          </menus.MenuItem>
        }
      </menus.Menu>
    }
  </span>
}
