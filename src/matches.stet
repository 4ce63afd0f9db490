// How the candidates' published replies compare with the caller's own answers.
import server/backend { User }
import ../share/closeness { Comparison }
import ../share/office { Office }
import ../share/questionnaire { Answer, Pitch, Reply, Statement }
import ./access
import ./election { Candidate, by_name }
import ./match_lemmas { stances_are_right }
import ./match_list { MatchList, list_for }
import ./match_reads { list_in, stances_in }
import ./match_rules
import ./rows
import ./state { State }

// ## Your matches

// An election with no offices has one list, which names none.
pub data Ranking { answer_count: Int, statement_count: Int, lists: List<MatchList> }

export query mine(user: User, db: State, id: Text) -> Ranking {
  spec own = rows.sheet(db, id, user.id)
  claim succeeds == (db.elections.row(id)?.stage == :published)
  claim if succeeds and db.elections.row(id) is some(stored) {
    result.statement_count == stored.statements.size
      and result.answer_count == own.answers.count((_, it) => it.position is not none)
      and result.lists.size == max(stored.offices.size, 1)
      and (every i in 0..result.lists.size { result.lists[i].office == stored.offices.get(i) })
      and (every list in result.lists {
        contest = match_rules.contest_for(stored, list.office?.id)
        list.has_candidates == (contest.candidates.size > 0)
          and match_rules.is_right_list(list.matches, db, id, contest, own)
      })
  }

  // For the proofs of secrecy.
  claim if succeeds and db.elections.row(id) is some(stored) {
    every list in result.lists {
      list == list_in(db, id, match_rules.contest_for(stored, list.office?.id), own, list.office)
    }
  }

  // Nobody is left out for want of a list.
  claim if succeeds and db.elections.row(id) is some(stored) {
    every candidate in stored.candidates {
      any list in result.lists { list.office?.id == candidate.office_id }
    }
  }

  saved = access.published_election(db, user, id)
  sheet = access.own_sheet(db, user, id)
  Ranking {
    answer_count: sheet.answer_count(),
    statement_count: saved.statements.size,
    lists: if saved.offices.is_empty() {
      [list_for(db, id, saved, sheet, none)]
    } else {
      saved.offices.map(it => list_for(db, id, saved, sheet, it))
    },
  }
}

// ## The comparison with one candidate

// All that one candidate has said about what they were asked, beside the member's answers.
pub data Platform {
  candidate: Candidate,
  office: Office?,
  pitch: Pitch,
  comparisons: List<Comparison>,
  statement_ids: List<Text>,  // All of the election's, which give each its number.
}

export query with_candidate(user: User, db: State, id: Text, candidate_id: Text) -> Platform {
  spec own = rows.sheet(db, id, user.id)
  spec theirs = rows.submission(db, id, candidate_id)
  claim succeeds
    == (db.elections.row(id) is some(stored)
      and stored.stage == :published
      and stored.has_candidate(candidate_id))
  claim if succeeds and db.elections.row(id) is some(stored) {
    result.candidate.id == candidate_id
      and stored.candidates.has(result.candidate)
      and result.pitch == theirs.pitch
      and result.comparisons == rows.asked(stored, result.candidate.office_id)
        .map(it => match_rules.side_by_side(it, own, theirs))
  }

  saved = access.published_election(db, user, id)
  candidate = saved.candidates[saved.index_of_candidate(candidate_id)]
  replies = access.published_replies(db, id, candidate)
  answers = access.own_sheet(db, user, id).answers
  Platform {
    candidate,
    office: saved.office(candidate.office_id),
    pitch: access.published_pitch(db, id, candidate_id),
    comparisons: closeness.compare(saved.asked_of(candidate.office_id), answers, replies),
    statement_ids: saved.statements.map(it => it.id),
  }
}

// ## All replies

// Where each candidate who was asked one statement stands on it, and where the member does.
pub data Debate { statement: Statement, answer: Answer, stances: List<Stance> }
pub data Stance { candidate: Candidate, reply: Reply? }

// Until the replies are published, this has only the statements.
export query by_statement(user: User, db: State, id: Text) -> List<Debate> {
  spec own = rows.sheet(db, id, user.id)
  claim if db.elections.row(id) is some(stored) and stored.stage == :published {
    succeeds
      and result.map(it => it.statement) == stored.statements
      and (every debate in result {
        debate.answer == match_rules.answer_to(debate.statement, own)
          and match_rules.is_right_debate(debate.stances, db, id, stored, debate.statement)
      })
  }

  // For the proofs of secrecy.
  claim if succeeds and db.elections.row(id) is some(stored) {
    result == stored.statements.map(statement => Debate {
      statement,
      answer: match_rules.answer_to(statement, own),
      stances: stances_in(db, id, stored, statement),
    })
  }

  saved = access.election(db, user, id)
  sheet = access.own_sheet(db, user, id)
  written = by_name(saved.candidates).map(it => (it, access.published_replies(db, id, it)))
  prove every statement in saved.statements {
    stances_on(statement, written) == stances_in(db, id, saved, statement)
      and match_rules.is_right_debate(stances_on(statement, written), db, id, saved, statement)
  } by {
    stances_are_right(db, id, saved, statement, written)
  }

  saved.statements.map(statement => Debate {
    statement,
    answer: sheet.answers.get(statement.id) else Answer {},
    stances: stances_on(statement, written),
  })
}

pub fn stances_on(statement: Statement, written: [(Candidate, Map<Text, Reply>)]) -> List<Stance> {
  written
    .filter(((candidate, _)) => statement.wording.is_for(candidate.office_id))
    .map(((candidate, replies)) => Stance { candidate, reply: replies.get(statement.id) })
}
