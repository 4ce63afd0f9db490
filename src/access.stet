// Who may see and do what. Queries and mutations get their rows from these functions, and don't
// test the user themselves.
import calls
import server/backend { Staff, Tx, User }
import server/members
import server/private_rows { Private }
import ../share/questionnaire { Pitch, Reply }
import ./election { Candidate, Election, Sheet, Submission }
import ./roles { Role }
import ./rows
import ./state { database, State }

pub fn is_secretary(user: User) -> Bool { user.role >= Role.secretary.rank() }
pub fn is_admin(user: User) -> Bool { user.role >= Role.admin.rank() }
pub fn holds_role(member: members.Member) -> Bool { member.role >= Role.secretary.rank() }

// ## Elections

fn may_see(user: User, saved: Election) -> Bool { saved.stage != :draft or may_run(user, saved) }

// The elections that the user may see, with their ids, newest first.
pub fn elections(db: State, user: User) -> List<(Text, Election)> {
  db.elections.all().reversed().to_list().filter(((_, saved)) => may_see(user, saved))
}

pub fn election(db: State, user: User, id: Str) -> Election {
  if db.elections.get(id) is some(saved) and may_see(user, saved) { return saved }
  fail no_such_election()
}

pub fn published_election(db: State, user: User, id: Str) -> Election {
  saved = election(db, user, id)
  if saved.stage != :published {
    fail calls.forbidden("The candidates' replies haven't been published yet.")
  }

  saved
}

pub fn is_candidate(user: User, saved: Election) -> Bool {
  saved.stage != :draft and saved.has_candidate(user.id)
}

pub fn election_as_candidate(db: State, user: User, id: Str) -> Election {
  saved = election(db, user, id)
  if not is_candidate(user, saved) {
    fail calls.forbidden("You aren't a candidate in this election.")
  }

  saved
}

pub fn may_run(user: User, saved: Election) -> Bool {
  is_secretary(user) and not saved.has_candidate(user.id)
}

pub fn election_to_run(db: State, secretary: Staff, id: Str) -> Election {
  run_by(db, secretary.id, id)
}

// The same for a mutation that takes `Staff`. It goes by `tx`, since that's who the rules judge.
pub fn election_to_change(db: State, tx: Tx, id: Str) -> Election { run_by(db, tx.user_id, id) }

// A candidate who ran their own election could drop a rival, or publish before one had answered.
fn run_by(db: State, secretary_id: Str, id: Str) -> Election {
  saved = db.elections.get(id) else fail no_such_election()
  if saved.has_candidate(secretary_id) {
    fail calls.forbidden("You're standing in this election, so another secretary has to run it.")
  }

  saved
}

pub fn check_may_nominate(tx: Tx, user_id: Str) {
  if user_id == tx.user_id {
    fail calls.forbidden("You can't stand in an election that you're running.")
  }

  if tx.members.get(user_id) is some(member) and holds_role(member) {
    fail calls.invalid(
      "A secretary or an admin can't be a candidate. An admin has to make them a member first."
    )
  }
}

fn no_such_election() -> calls.CallError {
  calls.not_found("There's no such election. It may have been deleted.")
}

// ## Accounts

// Changing someone else's account takes a permission. A claim in main.stet has them all come from
// here.
pub fn permission_over(db: State, staff: Staff, member_id: Str) -> members.Permission {
  claim succeeds == not rows.are_rivals(db, staff.id, member_id)

  if is_rival(db, staff, member_id) {
    fail calls.forbidden(
      "You're standing against them, so someone else has to manage their account."
    )
  }

  members.as_staff(staff)
}

// Rivalry lasts until publication, since a candidate who was locked out would skip every statement.
pub fn is_rival(db: State, staff: Staff, member_id: Str) -> Bool {
  member_id != staff.id and db.elections.all().keys().any(id => {
    db.elections.read(id, saved => {
      saved.stage != :published and saved.has_candidate(staff.id) and saved.has_candidate(member_id)
    }) else false
  })
}

// A claim in main.stet has every role given here.
pub fn give_role(db: State, edit tx: Tx, staff: Staff, member_id: Str, role: Role) {
  claim if succeeds and role != :member { not rows.is_standing(db, member_id) }

  members.set_role(edit tx, member_id, role.rank(), permission_over(db, staff, member_id), database)

  // Failing undoes the line above, which comes first so that nobody learns the title of a draft
  // that they're standing in. It refuses their own account and their rivals'.
  if role != :member and candidacy(db, member_id) is some(saved) {
    fail calls.invalid(
      `They're standing in “{election}”, so they can't be a secretary or an admin until it's published.`
    ).with_value("election", saved.details.title)
  }
}

// The oldest unpublished election that they're standing in.
fn candidacy(db: State, member_id: Str) -> Election? {
  db.elections.all()
    .values()
    .first_where(it => it.stage != :published and it.has_candidate(member_id))
}

// ## Private rows
// A claim in main.stet lists the functions that can look inside one. They're all here.

// Returns none if the row is someone else's.
pub fn own<T>(user: User, stored: Private<T>) -> read T? {
  from stored

  claim (result is not none) == (stored.owner == user.id)

  stored.read(private_rows.read_as(user.id))
}

pub fn own_submission(db: State, user: User, id: Str) -> Submission {
  claim identical(result, rows.submission(db, id, user.id))

  stored = db.submissions.get((id, user.id)) else return Submission {}
  own(user, stored) else Submission {}
}

pub fn own_sheet(db: State, user: User, id: Str) -> Sheet {
  claim identical(result, rows.sheet(db, id, user.id))

  stored = db.sheets.get((id, user.id)) else return Sheet {}
  own(user, stored) else Sheet {}
}

pub fn published_pitch(db: State, id: Str, candidate_id: Str) -> Pitch {
  claim if db.elections.row(id)?.stage != :published {
    result.is_empty()
  } else {
    result == rows.submission(db, id, candidate_id).pitch
  }

  if db.elections.read(id, saved => saved.stage) != :published { return "" }
  stored = db.submissions.get((id, candidate_id)) else return ""
  stored.read(private_rows.read_as(candidate_id))?.pitch else panic("a candidate owns their row")
}

// This is the only way to someone else's replies. It finds none until they're published, and never
// one that's set aside.
pub fn published_replies(db: State, id: Str, candidate: Candidate) -> Map<Text, Reply> {
  spec theirs = rows.submission(db, id, candidate.id)
  claim every statement_id: Text {
    is_shown = db.elections.row(id) is some(it)
      and it.stage == :published
      and rows.is_asked(it, candidate.office_id, statement_id)
    result.get(statement_id) == if is_shown { theirs.replies.get(statement_id) } else { none }
  }

  saved = db.elections.get(id) else return Map()
  if saved.stage != :published { return Map() }
  stored = db.submissions.get((id, candidate.id)) else return Map()
  written = stored.read(private_rows.read_as(candidate.id)) else panic("a candidate owns their row")
  var shown = Map<Text, Reply>()
  for statement in saved.statements {
    if not statement.wording.is_for(candidate.office_id) { continue }
    if written.replies.get(statement.id) is some(reply) { shown[statement.id] = reply }
  }

  shown
}

// This is all that a secretary learns of a candidate's replies before they're published.
pub fn reply_count(
  db: State,
  _secretary: Staff,
  id: Str,
  saved: Election,
  candidate: Candidate,
) -> Int {
  claim result
    == rows.reply_count(saved, candidate.office_id, rows.submission(db, id, candidate.id))

  stored = db.submissions.get((id, candidate.id)) else return 0
  written = stored.read(private_rows.read_as(candidate.id)) else panic("a candidate owns their row")
  written.reply_count(saved, candidate.office_id)
}
