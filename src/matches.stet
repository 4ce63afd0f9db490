// How the candidates' published replies compare with the caller's own answers.
import calls
import extra/text_order
import server/backend { User }
import ../share/closeness { Comparison }
import ../share/questionnaire { Answer, Pitch, Reply, Statement }
import ./access
import ./election { Candidate, Election, Sheet }
import ./match_rules
import ./ranking { Contender, Match }
import ./rows
import ./state { State }

// `matches` is empty until the member has answered a statement.
pub data Ranking { answer_count: Int, statement_count: Int, matches: List<Match> }

export query mine(user: User, db: State, id: Text) -> Ranking {
  spec own = rows.sheet(db, id, user.id)
  claim succeeds == (db.elections.row(id)?.stage == :published)
  claim if succeeds and db.elections.row(id) is some(stored) {
    listed = result.matches.map(it => it.candidate)
    result.statement_count == stored.statements.size
      and result.answer_count == own.answers.count((_, it) => it.position is not none)
      and (if result.answer_count == 0 {
        listed.is_empty()
      } else {
        is_permutation(listed, stored.candidates)
      })
      and (every it in result.matches { match_rules.is_right(it, db, id, stored, own) })
      and match_rules.is_in_order(result.matches)
  }

  saved = access.published_election(db, user, id)
  sheet = access.own_sheet(db, user, id)
  answer_count = sheet.answer_count()
  Ranking {
    answer_count,
    statement_count: saved.statements.size,
    matches: if answer_count == 0 { [] } else { ranked(db, id, saved, sheet) },
  }
}

fn ranked(db: State, id: Str, saved: Election, sheet: Sheet) -> List<Match> {
  proved require db.elections.row(id)?.stage == :published
  claim is_permutation(result.map(it => it.candidate), saved.candidates)
  claim every it in result { match_rules.is_right(it, db, id, saved, sheet) }
  claim match_rules.is_in_order(result)

  // For the proofs of secrecy: this is all that it reads from the store.
  claim identical(result, ranking.rank(saved.candidates_by_name().map(candidate => Contender {
    candidate,
    comparisons: closeness.compare(
      saved.statements,
      sheet.answers,
      rows.submission(db, id, candidate.id).replies,
    ),
  })))

  by_name = saved.candidates_by_name()
  contenders = by_name.map(it => contender(db, id, saved, sheet, it))
  prove contenders.map(it => it.candidate) == by_name
  prove every it in contenders {
    closeness.score(it.comparisons).distance
      == match_rules.distance_to(db, id, saved, sheet, it.candidate.id)
  }

  prove every limit: Int {
    contenders.count(it => closeness.score(it.comparisons).distance < limit)
      == by_name.count(it => match_rules.distance_to(db, id, saved, sheet, it.id) < limit)
  }

  prove every limit: Int {
    match_rules.closer_than(limit, db, id, saved, sheet)
      == by_name.count(it => match_rules.distance_to(db, id, saved, sheet, it.id) < limit)
  }

  // This step keeps the proof of the order quick.
  prove every later in 0..contenders.size {
    every earlier in 0..later {
      text_order.sort_key(contenders[earlier].candidate.name)
        <= text_order.sort_key(contenders[later].candidate.name)
    }
  }

  ranking.rank(contenders)
}

fn contender(db: State, id: Str, saved: Election, sheet: Sheet, candidate: Candidate) -> Contender {
  proved require db.elections.row(id)?.stage == :published
  spec statements = saved.statements
  spec theirs = rows.submission(db, id, candidate.id)
  claim result.candidate == candidate
  claim closeness.score(result.comparisons).distance
    == match_rules.distance(statements, sheet, theirs)
  claim closeness.score(result.comparisons).out_of
    == match_rules.greatest_distance(statements, sheet)
  claim result.comparisons.count(it => it.answer.position is not none and it.reply is none)
    == match_rules.skipped_count(statements, sheet, theirs)
  claim match_rules.is_biggest_disagreement(
    closeness.biggest_disagreement(result.comparisons),
    statements,
    sheet,
    theirs,
  )

  claim match_rules.hides_no_answer(
    closeness.biggest_disagreement(result.comparisons),
    closeness.answered_disagreement(result.comparisons),
    statements,
    sheet,
    theirs,
  )

  replies = access.published_submission(db, id, candidate.id).replies
  comparisons = closeness.compare(saved.statements, sheet.answers, replies)
  prove comparisons == statements.map(it => match_rules.side_by_side(it, sheet, theirs))
  Contender { candidate, comparisons }
}

// All that one candidate has said, beside the member's answers.
pub data Platform { candidate: Candidate, pitch: Pitch, comparisons: List<Comparison> }

export query with_candidate(user: User, db: State, id: Text, candidate_id: Text) -> Platform {
  spec own = rows.sheet(db, id, user.id)
  spec theirs = rows.submission(db, id, candidate_id)
  claim succeeds
    == (db.elections.row(id) is some(stored)
      and stored.stage == :published
      and stored.has_candidate(candidate_id))
  claim if succeeds and db.elections.row(id) is some(stored) {
    result.candidate.id == candidate_id
      and stored.candidates.has(result.candidate)
      and result.pitch == theirs.pitch
      and result.comparisons
        == stored.statements.map(it => match_rules.side_by_side(it, own, theirs))
  }

  saved = access.published_election(db, user, id)
  candidate = saved.candidates.first_where(it => it.id == candidate_id)
    else fail calls.not_found("That person isn't a candidate in this election.")
  submission = access.published_submission(db, id, candidate_id)
  answers = access.own_sheet(db, user, id).answers
  Platform {
    candidate,
    pitch: submission.pitch,
    comparisons: closeness.compare(saved.statements, answers, submission.replies),
  }
}

// Where every candidate stands on one statement, and where the member does.
pub data Debate { statement: Statement, answer: Answer, stances: List<Stance> }
pub data Stance { candidate: Candidate, reply: Reply? }

// Until the replies are published, this has only the statements.
export query by_statement(user: User, db: State, id: Text) -> List<Debate> {
  spec own = rows.sheet(db, id, user.id)
  claim if db.elections.row(id) is some(stored) and stored.stage == :published {
    succeeds
      and result.map(it => it.statement) == stored.statements
      and (every debate in result {
        debate.answer == match_rules.answer_to(debate.statement, own)
          and is_permutation(debate.stances.map(it => it.candidate), stored.candidates)
          and (every it in debate.stances {
            it.reply == rows.submission(db, id, it.candidate.id).replies.get(debate.statement.id)
          })
      })
  }

  saved = access.election(db, user, id)
  sheet = access.own_sheet(db, user, id)
  submissions =
    saved.candidates_by_name().map(it => (it, access.published_submission(db, id, it.id)))
  saved.statements.map(statement => Debate {
    statement,
    answer: sheet.answers.get(statement.id) else Answer {},
    stances: submissions.map(((candidate, submission)) => Stance {
      candidate,
      reply: submission.replies.get(statement.id),
    }),
  })
}
