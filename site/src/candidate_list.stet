// The candidates on the secretary's desk. Two people can have the same name, so each is shown with
// their address.
import avatar { Avatar }
import calls
import icons { Icon }
import messages { translate }
import text_search
import widgets/combobox { Combobox }
import widgets/dialog
import ../../src/candidates
import ../../src/desk { Desk, Lockout, Progress }
import ../../src/people { Person }
import ../../src/roles { Role }
import ./meter { Meter }

table Say                             | text: Literal? {
  remove(name: Text, email: Text)     | `Remove {name} ({email})`
  ask_remove(name: Text, email: Text) | `Remove {name} ({email}) from this election?`
}

Say is translated

const most_suggestions = 8

pub view CandidateList(id: Text, desk: Desk, everyone: List<Person>) {
  live may_change = desk.stage != :published

  if desk.candidates.is_empty() {
    <p class="empty">{translate("Nobody is standing yet.")}</p>
  } else {
    <ul class="list standing" tabindex="-1">
      for candidate in desk.candidates {
        // The list of people can be a moment behind the desk.
        person = everyone.first_where(it => it.id == candidate.id)
        email = person?.email else "…"
        <li>
          <Avatar name={candidate.name}/>
          <div>
            <strong>{candidate.name}</strong>
            <small class="muted address">{email}</small>
            if candidate.lockout is some(lockout) { <LockoutMark lockout={lockout}/> }
            if @may_change and person is some(found) { <RoleMark role={found.role}/> }
            if desk.stage != :draft {
              <Meter done={candidate.reply_count} total={desk.statements.size}/>
            }
          </div>
          if @may_change {
            <RemoveButton id={id} candidate={candidate} email={email}/>
          }
        </li>
      }
    </ul>
  }
  if @may_change {
    <CandidatePicker id={id} people={everyone.filter(person => is_offered(person, desk))}/>
  }
}

view LockoutMark(lockout: Lockout) {
  match lockout {
    :disabled => <span class="badge warning">{translate("Account disabled")}</span>
    :invited => <span class="badge warning">{translate("Invitation not accepted")}</span>
  }
}

// Only older saved data can have a candidate who isn't a member.
view RoleMark(role: Role) {
  match role {
    :member => {}
    :secretary => <span class="badge warning">{translate("Still a secretary")}</span>
    :admin => <span class="badge warning">{translate("Still an admin")}</span>
  }
}

fn is_offered(person: Person, desk: Desk) -> Bool {
  not (person.is_disabled or desk.candidates.any(it => it.id == person.id))
}

view RemoveButton(id: Text, candidate: Progress, email: Text) {
  live decision = calls.deciding_on(candidate)

  <button
    class="ghost icon"
    aria-label={say(:remove(candidate.name, email))}
    on.click={
      is_sure = await dialog.confirm(
        say(:ask_remove(candidate.name, email)),
        detail: translate("Anything that they've written will be deleted."),
        accept: translate("Remove"),
        is_destructive: true,
      )
      if is_sure { await Server.candidates.remove(id, @decision.seen) }
    }
  >
    <Icon name={icons.x}/>
  </button>
}

view CandidatePicker(id: Text, people: List<Person>) {
  var typed = ""
  live found = people
    .filter(it => text_search.contains("{it.name} {it.email}", @typed))
    .sorted_by(it => it.role != :member)

  <label>
    {translate("Add a candidate")}
    <Combobox
      placeholder={translate("Name or email")}
      text={@typed}
      options={@found[..min(@found.size, most_suggestions)]}
      disabled={@found.filter(it => it.role != :member)}
      option_class="suggestion"
      mode={:auto_highlight}
      no_options={translate("Nobody was found.")}
      on.input={@typed = value}
      on.pick={
        @typed = ""
        Server.candidates.add(id, value.id)
      }
    >
      view row(person) {
        <span>
          {person.name}" "<small class="muted">{person.email}</small>
          if person.role != :member {
            " "
            <small class="warning member-first">
              {translate("An admin has to make them a member first.")}
            </small>
          }
        </span>
      }
    </Combobox>
  </label>
  <a href="/people">{translate("Invite someone who has no account")}</a>
}
