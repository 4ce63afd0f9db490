// The secretaries' list of accounts. Anyone else is refused, and gets the error page.
import drafts
import editing { Draft }
import fields
import icons { Icon }
import messages { translate }
import extra/data_table { DataTable }
import widgets/dialog
import widgets/menus
import ../../src/account
import ../../src/people { Person }
import ../../src/roles { Role }
import ./form_footer { FormFooter }
import ./format_field { FormatField }
import ./layout { Field, Shell }

table Say               | text: Literal? {
  manage(email: Text)   | `Manage {email}`
  give_role(role: Text) | `Change role to {role}`
}

Say is translated

// A person, in the words that the table sorts and searches by.
data Row { id: Text, name: Text, email: Text, role: Text, status: Text }

Row is fields.Fields

view PeopleScreen() at "/people" in Shell {
  live everyone = await Server.people.list()
  live profile = await Server.account.profile()
  live columns = [
    data_table.column("name", translate("Name")),
    data_table.column("email", translate("Email"), cell_class: "email"),
    data_table.column("role", translate("Role"), filter: true),
    data_table.column("status", translate("Status"), filter: true),
    data_table.actions_column(translate("Actions")),
  ]
  live table =
    data_table.table(@everyone.map(row_for), row => row.id, @columns, default_sort: "name")
  var is_inviting = false

  <title>{translate("People")}</title>
  <header>
    <h1>{translate("People")}</h1>
    <button class="primary" on.click={@is_inviting = true}>
      <Icon name={icons.user_plus}/>
      {translate("Invite someone")}
    </button>
  </header>
  <DataTable table={@table} label={translate("People")}>
    view cell(row, field) {
      if field != "actions" {
        "{@table.cell_text(row, field)}"
      } else if @everyone.first_where(it => it.id == row.id and it.may_change) is some(person) {
        <PersonMenu person={person} is_admin={@profile.is_admin}/>
      }
    }
  </DataTable>
  if @is_inviting {
    <Invitation is_admin={@profile.is_admin} on.close={@is_inviting = false}/>
  }
}

fn row_for(person: Person) -> Row {
  status = match (person.is_disabled, person.is_invited) {
    (true, _) => translate("Disabled")
    (false, true) => translate("Invited")
    (false, false) => translate("Active")
  }

  Row {
    id: person.id,
    name: person.name,
    email: person.email,
    role: role_name(person.role),
    status,
  }
}

fn role_name(role: Role) -> Text {
  match role {
    :member => translate("Member")
    :secretary => translate("Secretary")
    :admin => translate("Admin")
  }
}

view PersonMenu(person: Person, is_admin: Bool) {
  <menus.Menu class="ghost icon" aria-label={say(:manage(person.email))}>
    view label() { <Icon name={icons.ellipsis}/> }
    for role in Role.all if is_admin and role != person.role key role {
      <menus.MenuItem on.click={Server.people.set_role(person.id, role)}>
        {say(:give_role(role_name(role)))}
      </menus.MenuItem>
    }
    <menus.MenuItem on.click={Server.people.set_disabled(person.id, not person.is_disabled)}>
      if person.is_disabled { {translate("Enable")} } else { {translate("Disable")} }
    </menus.MenuItem>
    if person.is_invited {
      <menus.MenuItem on.click={Server.people.withdraw(person.id)}>
        {translate("Withdraw invitation")}
      </menus.MenuItem>
    }
  </menus.Menu>
}

data Invitee { name: account.UserName, email: Text, role: Role = :member }

fn invite(invitee: Invitee) {
  await Server.people.invite(invitee.name, invitee.email, invitee.role)
}

view Invitation(is_admin: Bool, on.close) {
  var draft = Draft<Invitee>.blank()

  <dialog.Dialog aria-label={translate("Invitation")} on.close={on.close()}>
    <h2>{translate("Invitation")}</h2>
    <form
      edits={edit @draft}
      key={1}
      on.submit={
        await invite(form)
        form.reset()
        on.close()
      }
    >
      <Field
        label={translate("Their name")}
        value={edit @draft.name}
        required
        autocomplete="off"
        autofocus
      />
      <FormatField
        label={translate("Their email")}
        value={edit @draft.email}
        type="email"
        required
        autocomplete="off"
      />
      <label>
        {translate("Their role")}
        <select value={edit @draft.role}>
          for role in Role.all if is_admin or role is :member key role {
            <option value={role}>{role_name(role)}</option>
          }
        </select>
      </label>
      if is_admin {
        <small class="muted">
          {translate("An admin can demote or disable any other admin, including you.")}
        </small>
      }
      <drafts.Autosave name="invitation"/>
      <FormFooter label={translate("Invite")} on.cancel={on.close()}/>
    </form>
  </dialog.Dialog>
}
