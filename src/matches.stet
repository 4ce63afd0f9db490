// How the candidates' published replies compare with the caller's own answers.
import server/backend { User }
import ../share/closeness
import ./access
import ./ranking { Contender, Match }
import ./state { State }

// `matches` is empty until the member has answered a statement.
pub data Ranking { answer_count: Int, statement_count: Int, matches: List<Match> }

export query mine(user: User, db: State, id: Text) -> Ranking {
  saved = access.published_election(db, user, id)
  sheet = access.own_sheet(db, user, id)
  contenders = saved.candidates_by_name().map(candidate => Contender {
    candidate,
    comparisons: closeness.compare(
      saved.statements,
      sheet.answers,
      access.published_submission(db, id, candidate.id).replies,
    ),
  })

  answer_count = sheet.answer_count()
  Ranking {
    answer_count,
    statement_count: saved.statements.size,
    matches: if answer_count == 0 { [] } else { ranking.rank(contenders) },
  }
}
