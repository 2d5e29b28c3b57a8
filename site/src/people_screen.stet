// The librarians' list of accounts. For anyone else the query is refused, and they get the error
// page.
import fields
import icons { Icon }
import extra/data_table { DataTable }
import widgets/dialog
import widgets/menus
import widgets/toasts
import ../../src/account
import ../../src/people { Person }
import ../../src/roles { Role }
import ./layout { Field, Shell }

table title_of(role: Role) -> Str {
  :member => "Visitor"
  :staff  => "Librarian"
  :admin  => "Head librarian"
}

// A person in the words that the table shows, sorts and searches.
data Row { id: Text, name: Text, email: Text, role: Text, account: Text }

Row is fields.Fields

fn Row.new(person: Person) -> Row {
  standing = if person.is_disabled {
    "Disabled"
  } else if person.is_invited {
    "Invited"
  } else {
    "Active"
  }

  Row {
    id: person.id,
    name: person.name,
    email: person.email,
    role: title_of(person.role),
    account: standing,
  }
}

view PeopleScreen() at "/people" in Shell {
  live everyone = await Server.people.list()
  live me = await Server.account.me()
  live is_head = @me.role is :admin
  live rows = @everyone.map(person => Row(person))
  live columns = [
    data_table.column("name", "Name", cell_class: "wrap"),
    data_table.column("email", "Email"),
    data_table.column("role", "Role", filter: true),
    data_table.column("account", "Account", filter: true),
    data_table.actions_column("Actions"),
  ]
  live table = data_table.table(@rows, row => row.id, @columns, default_sort: "name")
  var is_inviting = false

  <title>"People"</title>
  <header>
    <h1>"People"</h1>
    <button class="primary" on.click={@is_inviting = true}>
      <Icon name={icons.mail}/>"Invite someone"
    </button>
  </header>
  <div class="card stack table-card">
    <DataTable table={@table} label="People">
      view cell(row, field) {
        if field != "actions" {
          "{@table.cell_text(row, field)}"
        } else if @everyone.first_where(it => it.id == row.id) is some(person)
            and person.may_change {
          <PersonMenu person={person} is_head={@is_head}/>
        }
      }
    </DataTable>
  </div>
  if @is_inviting {
    <InviteDialog is_head={@is_head} on.close={@is_inviting = false}/>
  }
}

view PersonMenu(person: Person, is_head: Bool) {
  <menus.Menu class="ghost icon" aria-label="Change {person.email}">
    view label() { <Icon name={icons.ellipsis}/> }
    for role in Role.all.filter(it => is_head and it != person.role) key role {
      <menus.MenuItem on.click={await Server.people.set_role(person.id, role)}>
        "Make {title_of(role).lower_ascii()}"
      </menus.MenuItem>
    }
    <menus.MenuItem on.click={await Server.people.set_disabled(person.id, not person.is_disabled)}>
      if person.is_disabled { "Enable" } else { "Disable" }
    </menus.MenuItem>
    if person.is_invited {
      <menus.MenuItem on.click={await Server.people.withdraw(person.id)}>
        "Withdraw the invitation"
      </menus.MenuItem>
    }
  </menus.Menu>
}

view InviteDialog(is_head: Bool, on.close) {
  <dialog.Dialog aria-label="Invite someone" on.close={on.close()}>
    <h2>"Invite someone"</h2>
    <form
      on.submit={
        await Server.people.invite(form)
        toasts.show("The invitation is on its way.", kind: :success)
        on.close()
      }
    >
      <Field label="Their name" name="name" required autocomplete="off" autofocus/>
      <Field label="Their email" name="email" type="email" required autocomplete="off"/>
      <label>
        "Their role"
        <select name="role">
          for role in Role.all.filter(it => is_head or it is :member) key role {
            <option value={role}>{title_of(role)}</option>
          }
        </select>
      </label>
      if is_head {
        <p class="muted">"A head librarian can demote or disable any other, including you."</p>
      }
      <footer>
        <button type="button" on.click={on.close()}>"Cancel"</button>
        <button class="primary">"Invite"</button>
      </footer>
    </form>
  </dialog.Dialog>
}
