// The list of elections, and starting a new one.
import calls
import server/backend { Staff, Tx, User }
import ../share/details { Details, Stage }
import ./access
import ./election { Election }
import ./state { State }

pub data Summary { key id: Text, details: Details, stage: Stage }

export query list(user: User, db: State) -> List<Summary> {
  access.elections(db, user)
    .map(((id, saved)) => Summary { id, details: saved.details, stage: saved.stage })
}

// Returns the new draft's id.
export mutation create(_: Staff, edit db: State, edit tx: Tx, details: Details) -> Text {
  check_dates(details)
  id = tx.new_id()
  db.elections.insert(id, Election { details })
  id
}

fn check_dates(details: Details) {
  if (details.replies_due, details.vote_on) is (some(due), some(vote)) and vote < due {
    fail calls.invalid("The vote can't come before the replies are due.", field: "vote_on")
  }
}
