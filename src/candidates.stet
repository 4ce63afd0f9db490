// Choosing who is standing, and for what, which a secretary can do until the replies are published.
import calls { Seen }
import server/backend { Staff, Tx }
import ./access
import ./account
import ./candidate_mail
import ./desk { Progress }
import ./election { Candidate, Election, needs_an_office }
import ./rows
import ./state { State }

// Someone who has been invited can be added before they've chosen a password.
export mutation add(
  _: Staff,
  edit db: State,
  edit tx: Tx,
  id: Text,
  user_id: Text,
  office_id: Text? = none,
) {
  // Nobody is listed twice.
  claim if succeeds and (old db).elections.row(id) is some(was) {
    added = Candidate { id: user_id, name: db.names.row(user_id) else "", office_id }
    if was.has_candidate(user_id) {
      identical(db, old db)
    } else {
      db.elections.row(id) is some(now)
        and now.candidates == was.candidates + [added]
        and rows.differ_only_in_election(db, old db, id, Election {
          ..was,
          candidates: now.candidates,
        })
    }
  }

  var saved = unpublished(db, tx, id)
  access.check_may_nominate(tx, user_id)
  member = tx.members.get(user_id) else fail calls.invalid("That person has no account.")
  if member.disabled { fail calls.invalid("That person's account is disabled.") }
  if saved.candidates.first_where(it => it.id == user_id) is some(listed) {
    if listed.office_id == office_id { return }
    fail calls.invalid("They're already a candidate. To change their office, move them.")
  }

  candidate = Candidate { id: user_id, name: account.name_of(db, user_id), office_id }
  if office_id is some(chosen) {
    saved.check_has_office(chosen)
  } else if not saved.offices.is_empty() {
    fail needs_an_office(candidate)
  }

  saved.candidates.push(candidate)
  db.elections.put(id, saved)
  if saved.stage == :collecting { candidate_mail.summon(edit tx, id, user_id) }
}

// Gives a candidate another office, or their first. What they've written stays as it is.
export mutation move(
  _: Staff,
  edit db: State,
  edit tx: Tx,
  id: Text,
  candidate_id: Text,
  office_id: Text,
) {
  // Nobody's replies change, and nor does anyone else's office.
  claim if succeeds and (old db).elections.row(id) is some(was) {
    db.elections.row(id) is some(now)
      and rows.office_of(now, candidate_id) == office_id
      and now.candidates.size == was.candidates.size
      and (every i in 0..was.candidates.size {
        now.candidates[i] == was.candidates[i]
          or (was.candidates[i].id == candidate_id
            and now.candidates[i] == Candidate { ..was.candidates[i], office_id })
      })
      and (now == was or now.move_count > was.move_count)
      and rows.differ_only_in_election(db, old db, id, Election {
        ..was,
        candidates: now.candidates,
        move_count: now.move_count,
      })
  }

  var saved = unpublished(db, tx, id)
  at = saved.index_of_candidate(candidate_id)
  saved.check_has_office(office_id)
  if saved.candidates[at].office_id == office_id { return }
  saved.candidates[at].office_id = office_id
  saved.move_count += 1
  db.elections.put(id, saved)
  if saved.stage == :collecting {
    candidate_mail.summon(edit tx, id, candidate_id, is_move: true)
  }
}

// Whatever they've written goes too, so this is refused if they've answered more since it was seen.
export mutation remove(
  secretary: Staff,
  edit db: State,
  edit tx: Tx,
  id: Text,
  seen: Seen<Progress>,
) {
  // Their replies go with them, and their rivals stay, with all of theirs.
  spec removed = seen.value.id
  claim if succeeds and (old db).elections.row(id) is some(was) {
    db.elections.row(id) is some(now)
      and now.candidates == was.candidates.filter(it => it.id != removed)
      and now == Election { ..was, candidates: now.candidates }
      and db.elections.differs_only_at((old db).elections, id)
      and identical(db, State { ..old db, elections: db.elections, submissions: db.submissions })
      and (not was.has_candidate(removed) or db.submissions.row((id, removed)) is none)
      and db.submissions.differs_only_at((old db).submissions, (id, removed))
  }

  var saved = unpublished(db, tx, id)
  candidate = copy (saved.candidates.first_where(it => it.id == seen.value.id) else return)
  seen.check_unchanged(desk.progress(db, tx.members, secretary, id, saved, candidate))
  saved.candidates.retain(other => other.id != candidate.id)
  db.elections.put(id, saved)
  db.submissions.remove((id, candidate.id))
}

fn unpublished(db: State, tx: Tx, id: Str) -> Election {
  saved = access.election_to_change(db, tx, id)
  if saved.stage == :published {
    fail calls.invalid("The replies have been published, so the candidates can't be changed.")
  }

  saved
}
