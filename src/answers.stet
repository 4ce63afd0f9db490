// A member's own answers, which nobody else can read.
import server/backend { User }
import server/private_rows { Private }
import ../share/questionnaire { Answer, Statement }
import ../share/scale { Position }
import ./access
import ./rows
import ./state { State }

pub data Question { statement: Statement, answer: Answer }

export query mine(user: User, db: State, id: Text) -> List<Question> {
  claim succeeds == (db.elections.row(id)?.stage == :published)
  claim if succeeds and db.elections.row(id) is some(stored) {
    result == stored.statements.map(statement => Question {
      statement,
      answer: answer_in(db, id, user.id, statement.id),
    })
  }

  saved = access.published_election(db, user, id)
  sheet = access.own_sheet(db, user, id)
  saved.statements.map(statement => Question {
    statement,
    answer: sheet.answers.get(statement.id) else Answer {},
  })
}

// The position and the weight are set apart, so that an old tab can't undo one by setting the
// other.
export mutation set_position(
  user: User,
  edit db: State,
  statement_id: Text,
  id: Text,
  position: Position?,
) {
  spec was = answer_in(old db, id, user.id, statement_id)
  claim succeeds == may_answer(old db, id, statement_id)
  claim if succeeds {
    answer_in(db, id, user.id, statement_id) == Answer { ..was, position }
  }

  claim keeps_the_rest(db, old db, id, user.id, statement_id)

  change_answer(edit db, user, id, statement_id, answer => { answer.position = position })
}

export mutation set_double(
  user: User,
  edit db: State,
  statement_id: Text,
  id: Text,
  is_double: Bool,
) {
  spec was = answer_in(old db, id, user.id, statement_id)
  claim succeeds == may_answer(old db, id, statement_id)
  claim if succeeds {
    answer_in(db, id, user.id, statement_id) == Answer { ..was, is_double }
  }

  claim keeps_the_rest(db, old db, id, user.id, statement_id)

  change_answer(edit db, user, id, statement_id, answer => { answer.is_double = is_double })
}

export mutation erase(user: User, edit db: State, id: Text) {
  claim db.sheets.row((id, user.id)) is none and rows.differ_only_in_sheet(db, old db, id, user.id)

  db.sheets.remove((id, user.id))
}

fn change_answer(edit db: State, user: User, id: Str, statement_id: Str, change: fn(edit Answer)) {
  access.published_election(db, user, id).check_has_statement(statement_id)
  var sheet = access.own_sheet(db, user, id)
  change(edit sheet.answers.get_or_insert(statement_id, Answer {}))
  db.sheets.put((id, user.id), Private(user.id, sheet))
}

// ## For the claims above

spec fn answer_in(db: State, id: Str, member_id: Str, statement_id: Str) -> Answer {
  rows.sheet(db, id, member_id).answers.get(statement_id) else Answer {}
}

spec fn may_answer(db: State, id: Str, statement_id: Str) -> Bool {
  db.elections.row(id)?.stage == :published and rows.has_statement(db, id, statement_id)
}

spec fn keeps_the_rest(now: State, was: State, id: Str, member_id: Str, statement_id: Str) -> Bool {
  rows.differ_only_in_sheet(now, was, id, member_id)
    and (every other: Text {
      other == statement_id
        or answer_in(now, id, member_id, other) == answer_in(was, id, member_id, other)
    })
}
