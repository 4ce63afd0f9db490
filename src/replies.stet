// A candidate's own replies, which they can write and change until the secretary publishes them.
import calls { Edit, Seen }
import server/backend { User }
import server/private_rows { Private }
import ../share/details { Stage }
import ../share/office { Office }
import ../share/questionnaire { Pitch, Reply, Statement }
import ./access
import ./election { Election, Submission }
import ./rows
import ./state { State }

pub data Question { statement: Statement, reply: Reply? }

pub data Questionnaire {
  stage: Stage,
  office: Office?,
  pitch: Pitch,
  questions: List<Question>,
  set_aside: List<Question>,
  statement_ids: List<Text>,  // All of the election's, which give each its number.
}

export query mine(user: User, db: State, id: Text) -> Questionnaire {
  spec own = rows.submission(db, id, user.id)
  claim succeeds
    == (db.elections.row(id) is some(stored)
      and stored.stage != :draft
      and stored.has_candidate(user.id))
  claim if succeeds and db.elections.row(id) is some(stored) {
    result.pitch == own.pitch
      and result.questions
        == rows.asked(stored, rows.office_of(stored, user.id))
          .map(statement => Question { statement, reply: own.replies.get(statement.id) })
  }

  saved = access.election_as_candidate(db, user, id)
  submission = access.own_submission(db, user, id)
  office_id = saved.office_of(user.id)
  unasked = saved.statements.filter(it => not it.wording.is_for(office_id))
  Questionnaire {
    stage: saved.stage,
    office: saved.office(office_id),
    pitch: submission.pitch,
    questions: with_replies(saved.asked_of(office_id), submission),
    set_aside: with_replies(unasked, submission).filter(it => it.reply is not none),
    statement_ids: saved.statements.map(it => it.id),
  }
}

fn with_replies(statements: [Statement], submission: Submission) -> List<Question> {
  statements.map(statement => Question { statement, reply: submission.replies.get(statement.id) })
}

// The Edit begins from none if this is their first reply to the statement.
export mutation write(
  user: User,
  edit db: State,
  id: Text,
  statement_id: Text,
  change: Edit<Reply?>,
) -> Reply? {
  spec was = rows.submission(old db, id, user.id)
  claim succeeds
    == (may_write(old db, id, user.id)
      and is_asked(old db, id, user.id, statement_id)
      and change.over(was.replies.get(statement_id)) returns some(_))
  claim if succeeds {
    now = rows.submission(db, id, user.id)
    now.replies.get(statement_id) == change.over(was.replies.get(statement_id))
      and result == now.replies.get(statement_id)
      and keeps_the_rest(now, was, statement_id)
  }

  claim rows.differ_only_in_submission(db, old db, id, user.id)

  check_is_asked(collecting(db, user, id), user, statement_id)
  var submission = access.own_submission(db, user, id)
  reply = change.over(submission.replies.get(statement_id))
    else fail calls.invalid("Choose a position, and explain it.")
  submission.replies[statement_id] = reply
  save(edit db, user, id, submission)
  reply
}

export mutation withdraw(user: User, edit db: State, id: Text, seen: Seen<Question>) {
  spec was = rows.submission(old db, id, user.id)
  spec withdrawn = seen.value.statement.id
  claim if may_write(old db, id, user.id) and was.replies.get(withdrawn) == seen.value.reply {
    succeeds == (seen.value.reply is none or is_asked(old db, id, user.id, withdrawn))
  }

  claim if succeeds {
    now = rows.submission(db, id, user.id)
    now.replies.get(withdrawn) is none
      and keeps_the_rest(now, was, withdrawn)
      and (was.replies.get(withdrawn) is none or was.replies.get(withdrawn) == seen.value.reply)
  }

  claim rows.differ_only_in_submission(db, old db, id, user.id)

  saved = collecting(db, user, id)
  var submission = access.own_submission(db, user, id)
  reply = submission.replies.swap_remove(seen.value.statement.id) else return
  check_is_asked(saved, user, seen.value.statement.id)
  seen.check_unchanged(Question { ..seen.value, reply })
  save(edit db, user, id, submission)
}

export mutation write_pitch(user: User, edit db: State, id: Text, change: Edit<Pitch>) -> Pitch {
  spec was = rows.submission(old db, id, user.id)
  claim succeeds == (may_write(old db, id, user.id) and change.over(was.pitch) returns _)
  claim if succeeds {
    now = rows.submission(db, id, user.id)
    now.pitch == change.over(was.pitch)
      and result == now.pitch
      and identical(now.replies, was.replies)
  }

  claim rows.differ_only_in_submission(db, old db, id, user.id)

  _ = collecting(db, user, id)
  var submission = access.own_submission(db, user, id)
  submission.pitch = change.over(submission.pitch)
  save(edit db, user, id, submission)
  submission.pitch
}

// Returns the election if the user is standing in it, and may still write.
fn collecting(db: State, user: User, id: Str) -> Election {
  saved = access.election_as_candidate(db, user, id)
  if saved.stage != :collecting {
    fail calls.invalid("The replies have been published, so yours can't be changed any more.")
  }

  saved
}

fn check_is_asked(saved: Election, user: User, statement_id: Str) {
  saved.check_has_statement(statement_id)
  if not saved.is_asked(statement_id, saved.office_of(user.id)) {
    fail calls.invalid("That statement isn't for your office.")
  }
}

fn save(edit db: State, user: User, id: Str, submission: Submission) {
  db.submissions.put((id, user.id), Private(user.id, submission))
}

// ## For the claims above

spec fn may_write(db: State, id: Str, user_id: Str) -> Bool {
  db.elections.row(id) is some(saved)
    and saved.stage == :collecting
    and saved.has_candidate(user_id)
}

spec fn is_asked(db: State, id: Str, user_id: Str, statement_id: Str) -> Bool {
  db.elections.row(id) is some(saved)
    and rows.is_asked(saved, rows.office_of(saved, user_id), statement_id)
}

spec fn keeps_the_rest(now: Submission, was: Submission, statement_id: Str) -> Bool {
  now.pitch == was.pitch
    and (every other: Text {
      other == statement_id or now.replies.get(other) == was.replies.get(other)
    })
}
