// A member's own answers, which nobody else can read.
import server/backend { User }
import server/private_rows { Private }
import ../share/questionnaire { Answer, Statement }
import ../share/scale { Position }
import ./access
import ./state { State }

pub data Question { statement: Statement, answer: Answer }

export query mine(user: User, db: State, id: Text) -> List<Question> {
  saved = access.published_election(db, user, id)
  sheet = access.own_sheet(db, user, id)
  saved.statements.map(statement => Question {
    statement,
    answer: sheet.answers.get(statement.id) else Answer {},
  })
}

// The position and the weight are set apart, so that an old tab can't undo one by setting the
// other.
export mutation set_position(
  user: User,
  edit db: State,
  statement_id: Text,
  id: Text,
  position: Position?,
) {
  change_answer(edit db, user, id, statement_id, answer => { answer.position = position })
}

export mutation set_double(
  user: User,
  edit db: State,
  statement_id: Text,
  id: Text,
  is_double: Bool,
) {
  change_answer(edit db, user, id, statement_id, answer => { answer.is_double = is_double })
}

export mutation erase(user: User, edit db: State, id: Text) { db.sheets.remove((id, user.id)) }

fn change_answer(edit db: State, user: User, id: Str, statement_id: Str, change: fn(edit Answer)) {
  access.published_election(db, user, id).check_has_statement(statement_id)
  var sheet = access.own_sheet(db, user, id)
  change(edit sheet.answers.get_or_insert(statement_id, Answer {}))
  db.sheets.put((id, user.id), Private(user.id, sheet))
}
