// Choosing who is standing, which a secretary can do until the replies are published.
import calls { Seen }
import server/backend { Staff, Tx }
import ./access
import ./account
import ./candidate_mail
import ./desk { Progress }
import ./election { Candidate, Election }
import ./state { State }

// Someone who has been invited can be added before they've chosen a password.
export mutation add(_: Staff, edit db: State, edit tx: Tx, id: Text, user_id: Text) {
  var saved = unpublished(db, tx, id)
  access.check_may_nominate(tx, user_id)
  member = tx.members.get(user_id) else fail calls.invalid("That person has no account.")
  if member.disabled { fail calls.invalid("That person's account is disabled.") }
  if saved.has_candidate(user_id) { return }
  saved.candidates.push(Candidate { id: user_id, name: account.name_of(db, user_id) })
  db.elections.put(id, saved)
  if saved.stage == :collecting { candidate_mail.summon(edit tx, id, user_id) }
}

// Whatever they've written goes too, so this is refused if they've answered more since it was seen.
export mutation remove(
  secretary: Staff,
  edit db: State,
  edit tx: Tx,
  id: Text,
  seen: Seen<Progress>,
) {
  var saved = unpublished(db, tx, id)
  candidate = copy (saved.candidates.first_where(it => it.id == seen.value.id) else return)
  seen.check_unchanged(desk.progress(db, secretary, id, candidate))
  saved.candidates.retain(other => other.id != candidate.id)
  db.elections.put(id, saved)
  db.submissions.remove((id, candidate.id))
}

fn unpublished(db: State, tx: Tx, id: Str) -> Election {
  saved = access.election_to_change(db, tx, id)
  if saved.stage == :published {
    fail calls.invalid("The replies have been published, so the candidates can't be changed.")
  }

  saved
}
