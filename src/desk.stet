// The secretary's desk, from which an election is started and moved along.
import calls { Edit, Seen }
import server/backend { Staff, Tx }
import server/members { Members }
import ../share/details { Details, Proposal, Stage }
import ../share/office { Office }
import ../share/questionnaire { Statement }
import ./access
import ./candidate_mail
import ./election { Candidate, Election, by_name, is_asked_something, needs_an_office }
import ./rows
import ./state { database, State }

// Why a candidate can't sign in.
pub type Lockout = disabled | invited

pub data Progress {
  key id: Text,
  name: Text,
  office_id: Text?,
  asked_count: Int,
  reply_count: Int,
  lockout: Lockout?,
}

pub data Desk {
  details: Details,
  stage: Stage,
  offices: List<Office>,
  statements: List<Statement>,
  candidates: List<Progress>,
  move_count: Int,
}

// A query that takes `db` can't read the accounts, so the other claims are about `shown`. These
// carry them over, refusals too.
export query get(secretary: Staff, id: Text) -> Desk {
  claim shown.calls.size == 1
  claim before shown(_, _, asker, election_id) { identical(asker, secretary) and election_id == id }
  claim succeeds == (shown(_, _, _, _) returned _)
  claim if succeeds {
    any shown(_, _, _, _) returned desk { identical(desk, result) }
  }

  shown(database.state(), database.members(), secretary, id)
}

pub fn shown(db: State, accounts: Members, secretary: Staff, id: Str) -> Desk {
  // A secretary who is standing doesn't learn even a count of their rivals' replies.
  claim succeeds
    == (db.elections.row(id) is some(stored) and not stored.has_candidate(secretary.id))
  claim if succeeds and db.elections.row(id) is some(stored) {
    every it in result.candidates {
      stored.candidates.has(Candidate { id: it.id, name: it.name, office_id: it.office_id })
        and it.asked_count == rows.asked(stored, it.office_id).size
        and it.reply_count == rows.reply_count(stored, it.office_id, rows.submission(db, id, it.id))
    }
  }

  saved = access.election_to_run(db, secretary, id)
  Desk {
    details: saved.details,
    stage: saved.stage,
    offices: saved.offices,
    statements: saved.statements,
    candidates: by_name(saved.candidates)
      .map(it => progress(db, accounts, secretary, id, saved, it)),
    move_count: saved.move_count,
  }
}

pub fn progress(
  db: State,
  accounts: Members,
  secretary: Staff,
  id: Str,
  saved: Election,
  candidate: Candidate,
) -> Progress {
  Progress {
    id: candidate.id,
    name: candidate.name,
    office_id: candidate.office_id,
    asked_count: saved.asked_count(candidate.office_id),
    reply_count: access.reply_count(db, secretary, id, saved, candidate),
    lockout: if saved.stage == :published { none } else { lockout_of(accounts, candidate.id) },
  }
}

fn lockout_of(accounts: Members, candidate_id: Str) -> Lockout? {
  member = try accounts.get(candidate_id)
  if member.disabled { :disabled } else if member.invited { :invited } else { none }
}

// Starts a draft, and returns its id. A copy starts with the original's offices and statements.
//
// This takes the whole form as one value. That's what lets a page that was reloaded before the
// reply came find out that its form was saved, and not offer to send it again.
export mutation create_from_form(
  secretary: Staff,
  edit db: State,
  edit tx: Tx,
  proposal: Proposal,
) -> Text {
  var draft = Election { details: proposal.details() }
  check_dates(draft.details)
  if proposal.copy_from is some(earlier) {
    original = access.election_to_run(db, secretary, earlier)
    draft = Election { ..draft, offices: original.offices, statements: original.statements }
  }

  id = tx.new_id()
  db.elections.insert(id, draft)
  id
}

// Today's page doesn't call this. It's kept for tabs that are still open on an earlier release.
export mutation create(
  secretary: Staff,
  edit db: State,
  edit tx: Tx,
  details: Details,
  copy_from: Text? = none,
) -> Text {
  create_from_form(secretary, edit db, edit tx, Proposal.of(details, copy_from))
}

// The details can be changed at any stage, since they play no part in anyone's match.
export mutation update(
  _: Staff,
  edit db: State,
  edit tx: Tx,
  id: Text,
  change: Edit<Details>,
) -> Details {
  claim if succeeds and (old db).elections.row(id) is some(was) {
    result == change.over(was.details)
      and rows.differ_only_in_election(db, old db, id, Election { ..was, details: result })
  }

  var saved = access.election_to_change(db, tx, id)
  saved.details = change.over(saved.details)
  check_dates(saved.details)
  db.elections.put(id, saved)
  saved.details
}

fn check_dates(details: Details) {
  if (details.replies_due, details.vote_on) is (some(due), some(vote)) and vote < due {
    fail calls.invalid("The vote can't come before the replies are due.", field: "vote_on")
  }
}

// ## Steps that can't be undone
// Each takes the desk as the secretary saw it, and is refused if that has changed since.

export mutation open(secretary: Staff, edit db: State, edit tx: Tx, id: Text, seen: Seen<Desk>) {
  claim if succeeds and (old db).elections.row(id) is some(was) {
    was.statements == seen.value.statements
      and was.offices == seen.value.offices
      and rows.differ_only_in_election(db, old db, id, Election { ..was, stage: :collecting })
  }

  var saved = access.election_to_change(db, tx, id)
  if saved.stage != :draft { fail calls.invalid("This election has already been opened.") }
  seen.check_unchanged(shown(db, tx.members, secretary, id))
  check_is_ready(saved)
  saved.stage = :collecting
  db.elections.put(id, saved)
  for candidate in saved.candidates { candidate_mail.summon(edit tx, id, candidate.id) }
}

fn check_is_ready(saved: Election) {
  if saved.statements.is_empty() { fail calls.invalid("Write at least one statement first.") }
  if saved.offices.is_empty() { return }
  if saved.candidates.first_where(it => it.office_id is none) is some(unplaced) {
    fail needs_an_office(unplaced)
  }

  if saved.offices.first_where(it => not is_asked_something(it, saved.statements)) is some(idle) {
    fail calls.invalid(`Write a statement for “{office}” first, since it's asked nothing.`)
      .with_value("office", idle.terms.name)
  }
}

export mutation publish(secretary: Staff, edit db: State, edit tx: Tx, id: Text, seen: Seen<Desk>) {
  claim if succeeds and (old db).elections.row(id) is some(was) {
    not was.candidates.is_empty()
      and was.move_count == seen.value.move_count
      and rows.differ_only_in_election(db, old db, id, Election { ..was, stage: :published })
  }

  var saved = access.election_to_change(db, tx, id)
  match saved.stage {
    :draft => fail calls.invalid("Open the election to the candidates first.")
    :published => fail calls.invalid("The replies have already been published.")
    :collecting => seen.check_unchanged(shown(db, tx.members, secretary, id))
  }

  if saved.candidates.is_empty() { fail calls.invalid("Add at least one candidate first.") }
  saved.stage = :published
  db.elections.put(id, saved)
}

export mutation delete(secretary: Staff, edit db: State, edit tx: Tx, id: Text, seen: Seen<Desk>) {
  claim if succeeds and (old db).elections.row(id) is some(was) {
    db.elections.row(id) is none
      and db.elections.differs_only_at((old db).elections, id)
      and identical(db, State { ..old db, elections: db.elections, submissions: db.submissions })
      and (every it in was.candidates { db.submissions.row((id, it.id)) is none })
      and (every key: (Text, Text) {
        key.0 == id or identical(db.submissions.row(key), (old db).submissions.row(key))
      })
  }

  saved = access.election_to_change(db, tx, id)
  if saved.stage == :published { fail calls.invalid("A published election can't be deleted.") }
  seen.check_unchanged(shown(db, tx.members, secretary, id))
  db.elections.remove(id)
  for candidate in saved.candidates { db.submissions.remove((id, candidate.id)) }
}
