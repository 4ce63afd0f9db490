// Who may see and do what. Queries and mutations get their rows from these functions, and don't
// test the user themselves.
import server/backend { User }
import ./election { Election }
import ./roles { Role }
import ./state { State }

pub fn is_secretary(user: User) -> Bool { user.role >= Role.secretary.rank() }
pub fn is_admin(user: User) -> Bool { user.role >= Role.admin.rank() }

// ## Elections

fn may_see(user: User, election: Election) -> Bool {
  election.stage != :draft or is_secretary(user)
}

// The elections that the user may see, with their ids, newest first.
pub fn elections(db: State, user: User) -> List<(Text, Election)> {
  db.elections.all().reversed().to_list().filter(((_, saved)) => may_see(user, saved))
}
