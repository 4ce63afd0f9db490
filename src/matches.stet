// How the candidates' published replies compare with the caller's own answers.
import calls
import server/backend { User }
import ../share/closeness { Comparison }
import ../share/questionnaire { Answer, Pitch, Reply, Statement }
import ./access
import ./election { Candidate }
import ./ranking { Contender, Match }
import ./state { State }

// `matches` is empty until the member has answered a statement.
pub data Ranking { answer_count: Int, statement_count: Int, matches: List<Match> }

export query mine(user: User, db: State, id: Text) -> Ranking {
  saved = access.published_election(db, user, id)
  sheet = access.own_sheet(db, user, id)
  contenders = saved.candidates_by_name().map(candidate => Contender {
    candidate,
    comparisons: closeness.compare(
      saved.statements,
      sheet.answers,
      access.published_submission(db, id, candidate.id).replies,
    ),
  })

  answer_count = sheet.answer_count()
  Ranking {
    answer_count,
    statement_count: saved.statements.size,
    matches: if answer_count == 0 { [] } else { ranking.rank(contenders) },
  }
}

// All that one candidate has said, beside the member's answers.
pub data Platform { candidate: Candidate, pitch: Pitch, comparisons: List<Comparison> }

export query with_candidate(user: User, db: State, id: Text, candidate_id: Text) -> Platform {
  saved = access.published_election(db, user, id)
  candidate = saved.candidates.first_where(it => it.id == candidate_id)
    else fail calls.not_found("That person isn't a candidate in this election.")
  submission = access.published_submission(db, id, candidate_id)
  answers = access.own_sheet(db, user, id).answers
  Platform {
    candidate,
    pitch: submission.pitch,
    comparisons: closeness.compare(saved.statements, answers, submission.replies),
  }
}

// Where every candidate stands on one statement, and where the member does.
pub data Debate { statement: Statement, answer: Answer, stances: List<Stance> }
pub data Stance { candidate: Candidate, reply: Reply? }

// Until the replies are published, this has only the statements.
export query by_statement(user: User, db: State, id: Text) -> List<Debate> {
  saved = access.election(db, user, id)
  sheet = access.own_sheet(db, user, id)
  submissions =
    saved.candidates_by_name().map(it => (it, access.published_submission(db, id, it.id)))
  saved.statements.map(statement => Debate {
    statement,
    answer: sheet.answers.get(statement.id) else Answer {},
    stances: submissions.map(((candidate, submission)) => Stance {
      candidate,
      reply: submission.replies.get(statement.id),
    }),
  })
}
