// Steps in the proofs of match_list.stet and matches.stet. None is a rule of the app.
import ../share/questionnaire { Reply, Statement }
import ./election { Candidate, Contest, Election, Sheet, by_name }
import ./match_reads { public_reply, stances_in }
import ./match_rules
import ./matches { stances_on }
import ./ranking { Contender }
import ./rows
import ./state { State }

// The election is published, and the candidate was asked each of the contest's statements.
pub spec fn is_public(db: State, id: Str, contest: Contest, candidate: Candidate) -> Bool {
  db.elections.row(id) is some(saved)
    and saved.stage == :published
    and (every it in contest.statements { rows.is_asked(saved, candidate.office_id, it.id) })
}

// Counting the contenders who are ahead gives the same as counting the candidates.
pub proof fn counts_agree(
  contenders: [Contender],
  limit: (Int, Int),
  db: State,
  id: Str,
  contest: Contest,
  sheet: Sheet,
) {
  require is_permutation(contenders.map(it => it.candidate), contest.candidates)
  require every it in contenders {
    it.rank_key() == match_rules.rank_key(db, id, contest, sheet, it.candidate.id)
  }

  claim contenders.count(it => it.rank_key() < limit)
    == match_rules.ahead_of(limit, db, id, contest, sheet)

  prove contenders.count(it => it.rank_key() < limit) == contenders
    .map(it => it.candidate)
    .count(it => match_rules.rank_key(db, id, contest, sheet, it.id) < limit)
}

// Each candidate who was asked the statement is listed once, with their own published reply.
pub proof fn stances_are_right(
  db: State,
  id: Str,
  saved: Election,
  statement: Statement,
  written: [(Candidate, Map<Text, Reply>)],
) {
  require written.map(it => it.0) == by_name(saved.candidates)
  require every it in written {
    if rows.is_for(statement, it.0.office_id) {
      it.1.get(statement.id) == public_reply(db, id, saved, statement, it.0)
    }
  }

  claim stances_on(statement, written) == stances_in(db, id, saved, statement)
  claim match_rules.is_right_debate(stances_on(statement, written), db, id, saved, statement)

  spec asked = written.filter(it => statement.wording.is_for(it.0.office_id))
  prove asked.map(it => it.0)
    == by_name(saved.candidates).filter(it => rows.is_for(statement, it.office_id))
  prove stances_on(statement, written).map(it => it.candidate) == asked.map(it => it.0)
  permutation_filter(
    by_name(saved.candidates),
    saved.candidates,
    it => rows.is_for(statement, it.office_id),
  )
}
