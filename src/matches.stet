// How the candidates' published replies compare with the caller's own answers.
import extra/text_order
import server/backend { User }
import ../share/closeness { Comparison }
import ../share/office { Office }
import ../share/questionnaire { Answer, Pitch, Reply, Statement }
import ./access
import ./election { Candidate, Contest, Election, Sheet, by_name }
import ./match_rules
import ./ranking { Contender, Match }
import ./rows
import ./state { State }

// `matches` is empty until the member has answered a statement that the office is asked.
pub data MatchList { office: Office?, has_candidates: Bool, matches: List<Match> }

// An election with no offices has one list, which names none.
pub data Ranking { answer_count: Int, statement_count: Int, lists: List<MatchList> }

export query mine(user: User, db: State, id: Text) -> Ranking {
  spec own = rows.sheet(db, id, user.id)
  claim succeeds == (db.elections.row(id)?.stage == :published)
  claim if succeeds and db.elections.row(id) is some(stored) {
    result.statement_count == stored.statements.size
      and result.answer_count == own.answers.count((_, it) => it.position is not none)
      and result.lists.size == max(stored.offices.size, 1)
      and (every i in 0..result.lists.size { result.lists[i].office == stored.offices.get(i) })
      and (every list in result.lists {
        contest = match_rules.contest_for(stored, list.office?.id)
        list.has_candidates == (contest.candidates.size > 0)
          and match_rules.is_right_list(list.matches, db, id, contest, own)
      })
  }

  // For the proofs of secrecy.
  claim if succeeds and db.elections.row(id) is some(stored) {
    every list in result.lists {
      list == list_in(db, id, match_rules.contest_for(stored, list.office?.id), own, list.office)
    }
  }

  // Nobody is left out for want of a list.
  claim if succeeds and db.elections.row(id) is some(stored) {
    every candidate in stored.candidates {
      any list in result.lists { list.office?.id == candidate.office_id }
    }
  }

  saved = access.published_election(db, user, id)
  sheet = access.own_sheet(db, user, id)
  Ranking {
    answer_count: sheet.answer_count(),
    statement_count: saved.statements.size,
    lists: if saved.offices.is_empty() {
      [list_for(db, id, saved, sheet, none)]
    } else {
      saved.offices.map(it => list_for(db, id, saved, sheet, it))
    },
  }
}

fn list_for(db: State, id: Str, saved: Election, sheet: Sheet, office: Office?) -> MatchList {
  proved require db.elections.row(id) == saved and saved.stage == :published
  spec theirs = match_rules.contest_for(saved, office?.id)
  claim result.office == office and result.has_candidates == (theirs.candidates.size > 0)
  claim match_rules.is_right_list(result.matches, db, id, theirs, sheet)
  claim result == list_in(db, id, theirs, sheet, office)

  contest = saved.contest(office?.id)
  prove identical(contest, theirs)
  has_answered = contest.statements.any(it => sheet.answers.get(it.id)?.position is not none)
  MatchList {
    office,
    has_candidates: not contest.candidates.is_empty(),
    matches: if has_answered { ranked(db, id, contest, sheet) } else { [] },
  }
}

fn ranked(db: State, id: Str, contest: Contest, sheet: Sheet) -> List<Match> {
  proved require every it in contest.candidates { is_public(db, id, contest, it) }
  claim is_permutation(result.map(it => it.candidate), contest.candidates)
  claim every it in result { match_rules.is_right(it, db, id, contest, sheet) }
  claim match_rules.is_in_order(result)
  claim identical(result, ranking.rank(contenders_in(db, id, contest, sheet)))

  in_order = by_name(contest.candidates)
  contenders = in_order.map(it => contender(db, id, contest, sheet, it))
  prove identical(contenders, contenders_in(db, id, contest, sheet))
  prove contenders.map(it => it.candidate) == in_order
  prove every it in contenders {
    it.rank_key() == match_rules.rank_key(db, id, contest, sheet, it.candidate.id)
  }

  // This step keeps the proof of the order quick.
  prove every later in 0..contenders.size {
    every earlier in 0..later {
      text_order.sort_key(contenders[earlier].candidate.name)
        <= text_order.sort_key(contenders[later].candidate.name)
    }
  }

  matches = ranking.rank(contenders)
  prove every it in matches {
    it.rank_key() == match_rules.rank_key(db, id, contest, sheet, it.candidate.id)
  }

  prove every it in matches {
    it.place == match_rules.place(db, id, contest, sheet, it.candidate.id)
  } by {
    counts_agree(contenders, it.rank_key(), db, id, contest, sheet)
  }

  matches
}

fn contender(
  db: State,
  id: Str,
  contest: Contest,
  sheet: Sheet,
  candidate: Candidate,
) -> Contender {
  proved require is_public(db, id, contest, candidate)
  spec statements = contest.statements
  spec theirs = rows.submission(db, id, candidate.id)
  claim result.candidate == candidate
  claim result.comparisons == statements.map(it => match_rules.side_by_side(it, sheet, theirs))
  claim closeness.score(result.comparisons).distance
    == match_rules.distance(statements, sheet, theirs)
  claim closeness.score(result.comparisons).out_of
    == match_rules.greatest_distance(statements, sheet)
  claim closeness.against_count(result.comparisons)
    == match_rules.against_count(statements, sheet, theirs)
  claim result.comparisons.count(it => it.answer.position is not none and it.reply is none)
    == match_rules.skipped_count(statements, sheet, theirs)
  claim match_rules.is_biggest_disagreement(
    closeness.biggest_disagreement(result.comparisons),
    statements,
    sheet,
    theirs,
  )

  claim match_rules.hides_no_answer(
    closeness.biggest_disagreement(result.comparisons),
    closeness.answered_disagreement(result.comparisons),
    statements,
    sheet,
    theirs,
  )

  replies = access.published_replies(db, id, candidate)
  comparisons = closeness.compare(contest.statements, sheet.answers, replies)
  prove comparisons == statements.map(it => match_rules.side_by_side(it, sheet, theirs))
  Contender { candidate, comparisons }
}

// All that one candidate has said about what they were asked, beside the member's answers.
pub data Platform {
  candidate: Candidate,
  office: Office?,
  pitch: Pitch,
  comparisons: List<Comparison>,
  statement_ids: List<Text>,  // All of the election's, which give each its number.
}

export query with_candidate(user: User, db: State, id: Text, candidate_id: Text) -> Platform {
  spec own = rows.sheet(db, id, user.id)
  spec theirs = rows.submission(db, id, candidate_id)
  claim succeeds
    == (db.elections.row(id) is some(stored)
      and stored.stage == :published
      and stored.has_candidate(candidate_id))
  claim if succeeds and db.elections.row(id) is some(stored) {
    result.candidate.id == candidate_id
      and stored.candidates.has(result.candidate)
      and result.pitch == theirs.pitch
      and result.comparisons == rows.asked(stored, result.candidate.office_id)
        .map(it => match_rules.side_by_side(it, own, theirs))
  }

  saved = access.published_election(db, user, id)
  candidate = saved.candidates[saved.index_of_candidate(candidate_id)]
  replies = access.published_replies(db, id, candidate)
  answers = access.own_sheet(db, user, id).answers
  Platform {
    candidate,
    office: saved.office(candidate.office_id),
    pitch: access.published_pitch(db, id, candidate_id),
    comparisons: closeness.compare(saved.asked_of(candidate.office_id), answers, replies),
    statement_ids: saved.statements.map(it => it.id),
  }
}

// Where each candidate who was asked one statement stands on it, and where the member does.
pub data Debate { statement: Statement, answer: Answer, stances: List<Stance> }
pub data Stance { candidate: Candidate, reply: Reply? }

// Until the replies are published, this has only the statements.
export query by_statement(user: User, db: State, id: Text) -> List<Debate> {
  spec own = rows.sheet(db, id, user.id)
  claim if db.elections.row(id) is some(stored) and stored.stage == :published {
    succeeds
      and result.map(it => it.statement) == stored.statements
      and (every debate in result {
        debate.answer == match_rules.answer_to(debate.statement, own)
          and match_rules.is_right_debate(debate.stances, db, id, stored, debate.statement)
      })
  }

  // For the proofs of secrecy.
  claim if succeeds and db.elections.row(id) is some(stored) {
    result == stored.statements.map(statement => Debate {
      statement,
      answer: match_rules.answer_to(statement, own),
      stances: stances_in(db, id, stored, statement),
    })
  }

  saved = access.election(db, user, id)
  sheet = access.own_sheet(db, user, id)
  written = by_name(saved.candidates).map(it => (it, access.published_replies(db, id, it)))
  prove every statement in saved.statements {
    stances_on(statement, written) == stances_in(db, id, saved, statement)
      and match_rules.is_right_debate(stances_on(statement, written), db, id, saved, statement)
  } by {
    stances_are_right(db, id, saved, statement, written)
  }

  saved.statements.map(statement => Debate {
    statement,
    answer: sheet.answers.get(statement.id) else Answer {},
    stances: stances_on(statement, written),
  })
}

fn stances_on(statement: Statement, written: [(Candidate, Map<Text, Reply>)]) -> List<Stance> {
  written
    .filter(((candidate, _)) => statement.wording.is_for(candidate.office_id))
    .map(((candidate, replies)) => Stance { candidate, reply: replies.get(statement.id) })
}

// ## For the claims above

// For the proofs of secrecy: this is all that a list reads from the store.
pub spec fn list_in(
  db: State,
  id: Str,
  contest: Contest,
  sheet: Sheet,
  office: Office?,
) -> MatchList {
  MatchList {
    office,
    has_candidates: contest.candidates.size > 0,
    matches: if match_rules.has_answered(contest, sheet) {
      ranking.rank(contenders_in(db, id, contest, sheet))
    } else {
      []
    },
  }
}

pub spec fn contenders_in(db: State, id: Str, contest: Contest, sheet: Sheet) -> List<Contender> {
  by_name(contest.candidates).map(candidate => Contender {
    candidate,
    comparisons: contest.statements.map(it => {
      match_rules.side_by_side(it, sheet, rows.submission(db, id, candidate.id))
    }),
  })
}

proof fn counts_agree(
  contenders: [Contender],
  limit: (Int, Int),
  db: State,
  id: Str,
  contest: Contest,
  sheet: Sheet,
) {
  require is_permutation(contenders.map(it => it.candidate), contest.candidates)
  require every it in contenders {
    it.rank_key() == match_rules.rank_key(db, id, contest, sheet, it.candidate.id)
  }

  claim contenders.count(it => it.rank_key() < limit)
    == match_rules.ahead_of(limit, db, id, contest, sheet)

  prove contenders.count(it => it.rank_key() < limit) == contenders
    .map(it => it.candidate)
    .count(it => match_rules.rank_key(db, id, contest, sheet, it.id) < limit)
}

// Whatever their counts, a closer candidate is listed above a farther one, and has a better place.
pub proof fn closer_is_always_ahead(user: User, db: State, id: Text) {
  claim if mine(user, db, id) returns sent {
    every list in sent.lists { match_rules.closer_is_ahead(list.matches) }
  }

  if db.elections.row(id) is some(saved) and mine(user, db, id) returns found {
    prove every list in found.lists { match_rules.closer_is_ahead(list.matches) } by {
      contest = match_rules.contest_for(saved, list.office?.id)
      closer_is_ahead_in(list.matches, db, id, contest, rows.sheet(db, id, user.id))
    }
  }
}

proof fn closer_is_ahead_in(matches: [Match], db: State, id: Str, contest: Contest, sheet: Sheet) {
  require match_rules.is_right_list(matches, db, id, contest, sheet)
  claim match_rules.closer_is_ahead(matches)

  prove every it in matches { contest.candidates.has(it.candidate) }
  prove every near in matches {
    every far in matches {
      if near.score.distance < far.score.distance { near.place < far.place }
    }
  }
}

// The election is published, and the candidate was asked each of the contest's statements.
spec fn is_public(db: State, id: Str, contest: Contest, candidate: Candidate) -> Bool {
  db.elections.row(id) is some(saved)
    and saved.stage == :published
    and (every it in contest.statements { rows.is_asked(saved, candidate.office_id, it.id) })
}

// For the proofs of secrecy: this is all that a debate reads of the replies.
pub spec fn stances_in(db: State, id: Str, saved: Election, statement: Statement) -> List<Stance> {
  by_name(saved.candidates)
    .filter(it => rows.is_for(statement, it.office_id))
    .map(candidate => Stance {
      candidate,
      reply: public_reply(db, id, saved, statement, candidate),
    })
}

spec fn public_reply(
  db: State,
  id: Str,
  saved: Election,
  statement: Statement,
  candidate: Candidate,
) -> Reply? {
  if saved.stage != :published { return none }
  rows.submission(db, id, candidate.id).replies.get(statement.id)
}

proof fn stances_are_right(
  db: State,
  id: Str,
  saved: Election,
  statement: Statement,
  written: [(Candidate, Map<Text, Reply>)],
) {
  require written.map(it => it.0) == by_name(saved.candidates)
  require every it in written {
    if rows.is_for(statement, it.0.office_id) {
      it.1.get(statement.id) == public_reply(db, id, saved, statement, it.0)
    }
  }

  claim stances_on(statement, written) == stances_in(db, id, saved, statement)
  claim match_rules.is_right_debate(stances_on(statement, written), db, id, saved, statement)

  spec asked = written.filter(it => statement.wording.is_for(it.0.office_id))
  prove asked.map(it => it.0)
    == by_name(saved.candidates).filter(it => rows.is_for(statement, it.office_id))
  prove stances_on(statement, written).map(it => it.candidate) == asked.map(it => it.0)
  permutation_filter(
    by_name(saved.candidates),
    saved.candidates,
    it => rows.is_for(statement, it.office_id),
  )
}
