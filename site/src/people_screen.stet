// A lead's list of accounts. For anyone else the query is refused, and they get the error page.
import avatar { Avatar }
import icons { Icon }
import extra/data_table
import ../../share/direction { isolated }
import ../../src/people { Invitee, Person }
import ./layout { Shell }
import ./parts { describe_position }
import ./people_forms { Invitation, PositionEditor }

view PeopleScreen() at "/people" in Shell {
  live everyone = await Server.people.list()
  var is_inviting = false
  var editing_id: Text? = none
  var withdrawn: List<Invitee> = []

  <title>"People"</title>
  <header>
    <hgroup>
      <h1>"People"</h1>
      <p>"Heads pledge their department's days. The web team prices and builds."</p>
    </hgroup>
    <button class="primary" on.click={@is_inviting = true}>
      <Icon name={icons.user_plus}/>
      "Invite someone"
    </button>
  </header>
  if not @withdrawn.is_empty() {
    <WithdrawnNotice invitees={@withdrawn} on.close={@withdrawn = []}/>
  }
  <PeopleTable
    everyone={@everyone}
    on.change={@editing_id = value}
    on.withdraw={@withdrawn += value}
  />
  if @is_inviting { <Invitation on.close={@is_inviting = false}/> }
  if @everyone.first_where(person => person.id == @editing_id) is some(person) {
    <PositionEditor
      person={person}
      on.withdraw={@withdrawn += value}
      on.close={@editing_id = none}
    />
  }
}

// This isn't a toast, since the lead works from it to invite them again. It takes the focus so
// that it's scrolled into view.
view WithdrawnNotice(invitees: List<Invitee>, on.close) {
  <div id="withdrawn" class="alert warning stack" role="alert" tabindex="-1" autofocus>
    <p>
      "These invitations have been withdrawn, since the lead who sent them has been disabled or demoted. Invite again anyone who should still join."
    </p>
    <ul>
      for invitee in invitees {
        <li>
          "{isolated(invitee.name)} ({invitee.email}), {describe_position(invitee.role, invitee.department)}"
        </li>
      }
    </ul>
    <div><button class="small" on.click={on.close()}>"Clear this list"</button></div>
  </div>
}

view PeopleTable(everyone: List<Person>, on.change: Text, on.withdraw: List<Invitee>) {
  live columns = [
    data_table.column("name", "Name"),
    data_table.column("email", "Email"),
    data_table.column("position.role", "Role"),
    data_table.actions_column("Actions", width: 250),
  ]
  live table = data_table.table(everyone, person => person.id, @columns, default_sort: "name")

  <data_table.Table table={@table} label="People">
    view cell(person, field) {
      match field {
        "name" => <PersonName person={person}/>
        "email" => "{person.email}"
        "position.role" => "{describe_position(person.position.role, person.department)}"
        else => if person.may_change {
          <PersonButtons
            person={person}
            on.change={on.change(person.id)}
            on.withdraw={on.withdraw(value)}
          />
        }
      }
    }
  </data_table.Table>
  if @table.page_count > 1 { <data_table.Footer table={@table}/> }
}

view PersonName(person: Person) {
  <span class="row">
    <Avatar name={person.name}/>
    {person.name}
    if person.is_invited { <span class="badge">"Invited"</span> }
    if person.is_disabled { <span class="badge danger">"Disabled"</span> }
  </span>
}

view PersonButtons(person: Person, on.change, on.withdraw: List<Invitee>) {
  live verb = if person.is_disabled { "Enable" } else { "Disable" }

  <button class="ghost small" aria-label="Change {person.email}" on.click={on.change()}>
    "Change"
  </button>
  <button
    class="ghost small"
    aria-label="{@verb} {person.email}"
    on.click={
      withdrawn = await Server.people.set_disabled(person.id, not person.is_disabled)
      await on.withdraw(withdrawn)
    }
  >
    {@verb}
  </button>
  if person.is_invited {
    <button
      class="ghost small"
      aria-label="Uninvite {person.email}"
      on.click={await Server.people.withdraw(person.id)}
    >
      "Uninvite"
    </button>
  }
}
