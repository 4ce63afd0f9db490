// Writing the statements, which a secretary can do while the election is a draft.
import calls { Edit, Seen }
import server/backend { Staff, Tx }
import ../share/order
import ../share/questionnaire { Statement, Wording }
import ./access
import ./election { Election }
import ./state { State }

export mutation add(_: Staff, edit db: State, edit tx: Tx, id: Text, wording: Wording) {
  var saved = draft(db, tx, id)
  check_offices(saved, wording)
  saved.statements.push(Statement { id: tx.new_id(), wording })
  db.elections.put(id, saved)
}

export mutation reword(
  _: Staff,
  edit db: State,
  edit tx: Tx,
  id: Text,
  statement_id: Text,
  change: Edit<Wording>,
) -> Wording {
  var saved = draft(db, tx, id)
  at = index_of(saved, statement_id)
  wording = change.over(saved.statements[at].wording)
  check_offices(saved, wording)
  saved.statements[at].wording = wording
  db.elections.put(id, saved)
  wording
}

export mutation remove(_: Staff, edit db: State, edit tx: Tx, id: Text, seen: Seen<Statement>) {
  var saved = draft(db, tx, id)
  at = saved.statements.find_where(it => it.id == seen.value.id) else return
  seen.check_unchanged(saved.statements[at])
  _ = saved.statements.remove(at)
  db.elections.put(id, saved)
}

// Puts a statement ahead of the one whose id is `before`, or else last.
export mutation move(
  _: Staff,
  edit db: State,
  edit tx: Tx,
  id: Text,
  statement_id: Text,
  before: Text?,
) {
  var saved = draft(db, tx, id)
  if before == statement_id { return }
  from = index_of(saved, statement_id)
  next = before.map(it => index_of(saved, it))
  order.move(edit saved.statements, from, next)
  db.elections.put(id, saved)
}

// Rewording a statement that has been answered would put words in a candidate's mouth.
fn draft(db: State, tx: Tx, id: Str) -> Election {
  saved = access.election_to_change(db, tx, id)
  if saved.stage != :draft {
    fail calls.invalid("The statements have gone to the candidates, so they can't be changed.")
  }

  saved
}

fn check_offices(saved: Election, wording: Wording) {
  for office_id in wording.office_ids { saved.check_has_office(office_id) }
}

fn index_of(saved: Election, statement_id: Str) -> Size {
  saved.statements.find_where(it => it.id == statement_id)
    else fail calls.invalid("That statement has been removed.")
}
