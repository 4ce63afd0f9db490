// A candidate's own replies, which they can write and change until the secretary publishes them.
import calls { Edit, Seen }
import server/backend { User }
import server/private_rows { Private }
import ../share/details { Stage }
import ../share/questionnaire { Pitch, Reply, Statement }
import ./access
import ./election { Election, Submission }
import ./state { State }

pub data Question { statement: Statement, reply: Reply? }
pub data Questionnaire { stage: Stage, pitch: Pitch, questions: List<Question> }

export query mine(user: User, db: State, id: Text) -> Questionnaire {
  saved = access.election_as_candidate(db, user, id)
  submission = access.own_submission(db, user, id)
  Questionnaire {
    stage: saved.stage,
    pitch: submission.pitch,
    questions: saved.statements.map(statement => Question {
      statement,
      reply: submission.replies.get(statement.id),
    }),
  }
}

// The Edit begins from none if this is their first reply to the statement.
export mutation write(
  user: User,
  edit db: State,
  id: Text,
  statement_id: Text,
  change: Edit<Reply?>,
) -> Reply? {
  collecting(db, user, id).check_has_statement(statement_id)
  var submission = access.own_submission(db, user, id)
  reply = change.over(submission.replies.get(statement_id))
    else fail calls.invalid("Choose a position, and explain it.")
  submission.replies[statement_id] = reply
  save(edit db, user, id, submission)
  reply
}

export mutation withdraw(user: User, edit db: State, id: Text, seen: Seen<Question>) {
  _ = collecting(db, user, id)
  var submission = access.own_submission(db, user, id)
  reply = submission.replies.swap_remove(seen.value.statement.id) else return
  seen.check_unchanged(Question { ..seen.value, reply })
  save(edit db, user, id, submission)
}

export mutation write_pitch(user: User, edit db: State, id: Text, change: Edit<Pitch>) -> Pitch {
  _ = collecting(db, user, id)
  var submission = access.own_submission(db, user, id)
  submission.pitch = change.over(submission.pitch)
  save(edit db, user, id, submission)
  submission.pitch
}

// Returns the election if the user is standing in it, and may still write.
fn collecting(db: State, user: User, id: Str) -> Election {
  saved = access.election_as_candidate(db, user, id)
  if saved.stage != :collecting {
    fail calls.invalid("The replies have been published, so yours can't be changed any more.")
  }

  saved
}

fn save(edit db: State, user: User, id: Str, submission: Submission) {
  db.submissions.put((id, user.id), Private(user.id, submission))
}
