// The secretary's desk, from which an election is started and moved along.
import calls { Edit }
import server/backend { Staff, Tx }
import ../share/details { Details, Stage }
import ./access
import ./election { Election }
import ./state { State }

pub data Desk { details: Details, stage: Stage }

export query get(secretary: Staff, db: State, id: Text) -> Desk {
  saved = access.election_to_run(db, secretary, id)
  Desk { details: saved.details, stage: saved.stage }
}

// Returns the new draft's id.
export mutation create(_: Staff, edit db: State, edit tx: Tx, details: Details) -> Text {
  check_dates(details)
  id = tx.new_id()
  db.elections.insert(id, Election { details })
  id
}

// The details can be changed at any stage, since they play no part in anyone's match.
export mutation update(
  secretary: Staff,
  edit db: State,
  id: Text,
  change: Edit<Details>,
) -> Details {
  var saved = access.election_to_run(db, secretary, id)
  saved.details = change.over(saved.details)
  check_dates(saved.details)
  db.elections.put(id, saved)
  saved.details
}

fn check_dates(details: Details) {
  if (details.replies_due, details.vote_on) is (some(due), some(vote)) and vote < due {
    fail calls.invalid("The vote can't come before the replies are due.", field: "vote_on")
  }
}
