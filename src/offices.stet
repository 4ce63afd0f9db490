// Setting up the offices, which a secretary can do while the election is a draft.
import calls { Edit, Seen }
import unicode
import server/backend { Staff, Tx }
import ../share/office { Office, Terms }
import ../share/order
import ./access
import ./election { Election }
import ./state { State }

export mutation add(_: Staff, edit db: State, edit tx: Tx, id: Text, terms: Terms) {
  var saved = draft(db, tx, id)
  added = Office { id: tx.new_id(), terms }
  check_name_is_free(saved, added)
  saved.offices.push(added)
  db.elections.put(id, saved)
}

export mutation update(
  _: Staff,
  edit db: State,
  edit tx: Tx,
  id: Text,
  office_id: Text,
  change: Edit<Terms>,
) -> Terms {
  var saved = draft(db, tx, id)
  at = saved.index_of_office(office_id)
  terms = change.over(saved.offices[at].terms)
  check_name_is_free(saved, Office { id: office_id, terms })
  saved.offices[at].terms = terms
  db.elections.put(id, saved)
  terms
}

export mutation remove(_: Staff, edit db: State, edit tx: Tx, id: Text, seen: Seen<Office>) {
  var saved = draft(db, tx, id)
  at = saved.offices.find_where(it => it.id == seen.value.id) else return
  seen.check_unchanged(saved.offices[at])
  check_is_unused(saved, seen.value.id)
  _ = saved.offices.remove(at)
  db.elections.put(id, saved)
}

// Puts an office ahead of the one whose id is `before`, or else last.
export mutation move(
  _: Staff,
  edit db: State,
  edit tx: Tx,
  id: Text,
  office_id: Text,
  before: Text?,
) {
  var saved = draft(db, tx, id)
  if before == office_id { return }
  from = saved.index_of_office(office_id)
  next = before.map(it => saved.index_of_office(it))
  order.move(edit saved.offices, from, next)
  db.elections.put(id, saved)
}

fn draft(db: State, tx: Tx, id: Str) -> Election {
  saved = access.election_to_change(db, tx, id)
  if saved.stage != :draft {
    fail calls.invalid("This election has been opened, so its offices can't be changed.")
  }

  saved
}

fn check_name_is_free(saved: Election, named: Office) {
  wanted = unicode.name_key(named.terms.name)
  if saved.offices.any(it => it.id != named.id and unicode.name_key(it.terms.name) == wanted) {
    fail calls.invalid("Another office already has that name.", field: "name")
  }
}

fn check_is_unused(saved: Election, office_id: Text) {
  if saved.candidates.first_where(it => it.office_id == office_id) is some(standing) {
    fail calls.invalid(`This office can't be removed while {candidate} is standing for it.`)
      .with_value("candidate", standing.name)
  }

  if saved.statements.first_where(it => it.wording.office_ids.has(office_id)) is some(named) {
    fail calls.invalid(`This office can't be removed while “{statement}” is for it.`)
      .with_value("statement", named.wording.text)
  }
}
