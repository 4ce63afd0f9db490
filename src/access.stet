// Who may see and do what. Queries and mutations get their rows from these functions, and don't
// test the user themselves.
import calls
import server/backend { Staff, User }
import ./election { Election }
import ./roles { Role }
import ./state { State }

pub fn is_secretary(user: User) -> Bool { user.role >= Role.secretary.rank() }
pub fn is_admin(user: User) -> Bool { user.role >= Role.admin.rank() }

// ## Elections

fn may_see(user: User, saved: Election) -> Bool { saved.stage != :draft or is_secretary(user) }

// The elections that the user may see, with their ids, newest first.
pub fn elections(db: State, user: User) -> List<(Text, Election)> {
  db.elections.all().reversed().to_list().filter(((_, saved)) => may_see(user, saved))
}

pub fn election(db: State, user: User, id: Str) -> Election {
  if db.elections.get(id) is some(saved) and may_see(user, saved) { return saved }
  fail no_such_election()
}

pub fn may_run(user: User, saved: Election) -> Bool {
  is_secretary(user) and not saved.has_candidate(user.id)
}

// A candidate who ran their own election could drop a rival, or publish before one had answered.
pub fn election_to_run(db: State, secretary: Staff, id: Str) -> Election {
  saved = db.elections.get(id) else fail no_such_election()
  if saved.has_candidate(secretary.id) {
    fail calls.forbidden("You're standing in this election, so another secretary has to run it.")
  }

  saved
}

pub fn check_may_nominate(secretary: Staff, user_id: Str) {
  if user_id == secretary.id {
    fail calls.forbidden("You can't stand in an election that you're running.")
  }
}

fn no_such_election() -> calls.CallError {
  calls.not_found("There's no such election. It may have been deleted.")
}
