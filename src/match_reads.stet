// All that the queries in matches.stet read of the replies. Each claims to send just what these
// give, so a proof that compares two stores only has to compare these. Only claims use them.
import ../share/office { Office }
import ../share/questionnaire { Reply, Statement }
import ./election { Candidate, Contest, Election, Sheet, by_name }
import ./match_list { MatchList }
import ./match_rules
import ./matches { Stance }
import ./ranking { Contender }
import ./rows
import ./state { State }

// ## One office's list

pub spec fn list_in(
  db: State,
  id: Str,
  contest: Contest,
  sheet: Sheet,
  office: Office?,
) -> MatchList {
  MatchList {
    office,
    has_candidates: contest.candidates.size > 0,
    matches: if match_rules.has_answered(contest, sheet) {
      ranking.rank(contenders_in(db, id, contest, sheet))
    } else {
      []
    },
  }
}

pub spec fn contenders_in(db: State, id: Str, contest: Contest, sheet: Sheet) -> List<Contender> {
  by_name(contest.candidates).map(candidate => Contender {
    candidate,
    comparisons: contest.statements.map(it => {
      match_rules.side_by_side(it, sheet, rows.submission(db, id, candidate.id))
    }),
  })
}

// ## All replies to one statement

pub spec fn stances_in(db: State, id: Str, saved: Election, statement: Statement) -> List<Stance> {
  by_name(saved.candidates)
    .filter(it => rows.is_for(statement, it.office_id))
    .map(candidate => Stance {
      candidate,
      reply: public_reply(db, id, saved, statement, candidate),
    })
}

pub spec fn public_reply(
  db: State,
  id: Str,
  saved: Election,
  statement: Statement,
  candidate: Candidate,
) -> Reply? {
  if saved.stage != :published { return none }
  rows.submission(db, id, candidate.id).replies.get(statement.id)
}
