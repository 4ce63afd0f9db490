// The candidates on the secretary's desk. Two people can have the same name, so each is shown with
// their address.
import avatar { Avatar }
import calls
import icons { Icon }
import messages { translate }
import widgets/combobox { Combobox }
import widgets/dialog
import ../../share/office { Office }
import ../../src/candidates
import ../../src/desk { Desk, Lockout, Progress }
import ../../src/people { Person }
import ../../src/roles { Role }
import ./candidate_search
import ./meter { Meter }
import ./office_choice { OfficeChoice }
import ./office_groups { GroupTitle, OfficeGroups }

table Say                             | text: Literal? {
  remove(name: Text, email: Text)     | `Remove {name} ({email})`
  move(name: Text, email: Text)       | `Choose an office for {name} ({email})`
  ask_remove(name: Text, email: Text) | `Remove {name} ({email}) from this election?`
  cut_short(shown: Int, total: Int)   | `Only {shown} of the {total} people who match are shown. Type more to narrow the list.`
}

Say is translated

const most_suggestions = 8

pub view CandidateList(id: Text, desk: Desk, everyone: List<Person>) {
  if desk.offices.is_empty() {
    if desk.candidates.is_empty() {
      <p class="empty">{translate("Nobody is standing yet.")}</p>
    } else {
      <Rows id={id} desk={desk} shown={desk.candidates} everyone={everyone}/>
    }
  } else {
    <OfficeGroups
      offices={desk.offices}
      candidates={desk.candidates}
      office_of={it => it.office_id}
    >
      view heading(office) {
        <h3 class.warning={office is none}><GroupTitle office={office}/></h3>
      }
      view group(shown) {
        <Rows id={id} desk={desk} shown={shown} everyone={everyone}/>
      }
    </OfficeGroups>
  }
  if desk.stage != :published {
    <CandidatePicker id={id} everyone={everyone} standing={desk.candidates} offices={desk.offices}/>
  }
}

view Rows(id: Text, desk: Desk, shown: List<Progress>, everyone: List<Person>) {
  live may_change = desk.stage != :published

  <ul class="list standing" tabindex="-1">
    for candidate in shown {
      // The list of people can be a moment behind the desk.
      person = everyone.first_where(it => it.id == candidate.id)
      email = person?.email else "…"
      <li>
        <Avatar name={candidate.name}/>
        <div>
          <strong>{candidate.name}</strong>
          <small class="muted address">{email}</small>
          if candidate.lockout is some(lockout) { <LockoutMark lockout={lockout}/> }
          if @may_change and person is some(found) { <RoleMark role={found.role}/> }
          if desk.stage != :draft {
            <Meter done={candidate.reply_count} total={candidate.asked_count}/>
          }
        </div>
        if @may_change {
          if not desk.offices.is_empty() {
            <MoveButton id={id} desk={desk} candidate={candidate} email={email}/>
          }
          <RemoveButton id={id} candidate={candidate} email={email}/>
        }
      </li>
    }
  </ul>
}

view LockoutMark(lockout: Lockout) {
  match lockout {
    :disabled => <span class="badge warning">{translate("Account disabled")}</span>
    :invited => <span class="badge warning">{translate("Invitation not accepted")}</span>
  }
}

// Only older saved data can have a candidate who isn't a member.
view RoleMark(role: Role) {
  match role {
    :member => {}
    :secretary => <span class="badge warning">{translate("Still a secretary")}</span>
    :admin => <span class="badge warning">{translate("Still an admin")}</span>
  }
}

view MoveButton(id: Text, desk: Desk, candidate: Progress, email: Text) {
  var is_choosing = false

  <button
    class="ghost icon"
    aria-label={say(:move(candidate.name, email))}
    on.click={@is_choosing = true}
  >
    <Icon name={icons.arrow_right_left}/>
  </button>
  if @is_choosing {
    <OfficeChoice
      name={candidate.name}
      email={email}
      offices={desk.offices}
      current={candidate.office_id}
      note={
        if desk.stage == :collecting {
          translate(
            "They get an email, and their replies to what they're no longer asked are set aside."
          )
        } else {
          none
        }
      }
      on.choose={await Server.candidates.move(id, candidate.id, value)}
      on.close={@is_choosing = false}
    />
  }
}

view RemoveButton(id: Text, candidate: Progress, email: Text) {
  live decision = calls.deciding_on(candidate)

  <button
    class="ghost icon"
    aria-label={say(:remove(candidate.name, email))}
    on.click={
      is_sure = await dialog.confirm(
        say(:ask_remove(candidate.name, email)),
        detail: translate("Anything that they've written will be deleted."),
        accept: translate("Remove"),
        is_destructive: true,
      )
      if is_sure { await Server.candidates.remove(id, @decision.seen) }
    }
  >
    <Icon name={icons.x}/>
  </button>
}

view CandidatePicker(
  id: Text,
  everyone: List<Person>,
  standing: List<Progress>,
  offices: List<Office>,
) {
  var typed = ""
  var picked: Person? = none  // They're added once an office has been chosen for them.
  live found = candidate_search.matching(@typed, everyone, standing)

  <label>
    {translate("Add a candidate")}
    <Combobox
      placeholder={translate("Name or email")}
      text={@typed}
      options={@found[..min(@found.size, most_suggestions)]}
      disabled={@found.filter(it => it.role != :member)}
      option_class="suggestion"
      mode={:auto_highlight}
      no_options={translate("Nobody was found.")}
      on.input={@typed = value}
      on.pick={
        @typed = ""
        if offices.is_empty() { Server.candidates.add(id, value.id) } else { @picked = value }
      }
    >
      view heading(_, index) {
        if index == 0 and @found.size > most_suggestions {
          <small class="muted cut-short">{say(:cut_short(most_suggestions, @found.size))}</small>
        }
      }
      view row(person) {
        <span>
          {person.name}" "<small class="muted">{person.email}</small>
          if person.role != :member {
            " "
            <small class="warning member-first">
              {translate("An admin has to make them a member first.")}
            </small>
          }
        </span>
      }
    </Combobox>
  </label>
  <a href="/people">{translate("Invite someone who has no account")}</a>
  if @picked is some(person) {
    <OfficeChoice
      name={person.name}
      email={person.email}
      offices={offices}
      on.choose={await Server.candidates.add(id, person.id, office_id: value)}
      on.close={@picked = none}
    />
  }
}
