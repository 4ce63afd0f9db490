// What a match has to be, written from NOTES.md. Only claims use these. They call none of the code
// that they judge, so that one slip can't change both.
import extra/text_order
import ../share/closeness { Comparison }
import ../share/questionnaire { Answer, Reply, Statement }
import ./election { Contest, Election, Sheet, Submission }
import ./matches { Stance }
import ./ranking { Match }
import ./rows
import ./state { State }

// The candidates who have this office, and the statements that they're asked.
pub spec fn contest_for(saved: Election, office_id: Text?) -> Contest {
  Contest {
    statements: rows.asked(saved, office_id),
    candidates: saved.candidates.filter(it => it.office_id == office_id),
  }
}

pub spec fn has_answered(contest: Contest, sheet: Sheet) -> Bool {
  any it in contest.statements { answer_to(it, sheet).position is not none }
}

// It has nobody until the member has answered one of the contest's statements, and then everybody.
pub spec fn is_right_list(
  matches: [Match],
  db: State,
  id: Str,
  contest: Contest,
  sheet: Sheet,
) -> Bool {
  (if has_answered(contest, sheet) {
    is_permutation(matches.map(it => it.candidate), contest.candidates)
  } else {
    matches.is_empty()
  })
    and (every it in matches { is_right(it, db, id, contest, sheet) })
    and is_in_order(matches)
}

// Every figure in the match comes from this sheet, and from what its own candidate wrote.
pub spec fn is_right(found: Match, db: State, id: Str, contest: Contest, sheet: Sheet) -> Bool {
  statements = contest.statements
  submission = rows.submission(db, id, found.candidate.id)
  found.score.distance == distance(statements, sheet, submission)
    and found.score.out_of == greatest_distance(statements, sheet)
    and found.against_count == against_count(statements, sheet, submission)
    and found.place == place(db, id, contest, sheet, found.candidate.id)
    and found.skipped_count == skipped_count(statements, sheet, submission)
    and is_biggest_disagreement(found.biggest_disagreement, statements, sheet, submission)
    and hides_no_answer(
      found.biggest_disagreement, found.answered_disagreement, statements, sheet, submission,
    )
}

// ## One statement

pub spec fn answer_to(statement: Statement, sheet: Sheet) -> Answer {
  sheet.answers.get(statement.id) else Answer {}
}

pub spec fn side_by_side(statement: Statement, sheet: Sheet, submission: Submission) -> Comparison {
  Comparison {
    statement,
    answer: answer_to(statement, sheet),
    reply: submission.replies.get(statement.id),
  }
}

spec fn points_apart(answer: Answer, reply: Reply?) -> Int {
  mine = answer.position else return 0
  steps = if reply is some(theirs) { (Int(mine) - Int(theirs.position)).abs() } else { 4 }
  if answer.is_double { 2 * steps } else { steps }
}

spec fn points_on(statement: Statement, sheet: Sheet, submission: Submission) -> Int {
  points_apart(answer_to(statement, sheet), submission.replies.get(statement.id))
}

spec fn times_against(answer: Answer, reply: Reply?) -> Int {
  mine = answer.position else return 0
  is_against = match reply?.position {
    some(:agree | :strongly_agree) => mine is :disagree | :strongly_disagree
    some(:disagree | :strongly_disagree) => mine is :agree | :strongly_agree
    some(:neutral) => false
    none => mine is :strongly_agree | :strongly_disagree
  }

  if not is_against { 0 } else if answer.is_double { 2 } else { 1 }
}

spec fn against_on(statement: Statement, sheet: Sheet, submission: Submission) -> Int {
  times_against(answer_to(statement, sheet), submission.replies.get(statement.id))
}

// ## One candidate

pub spec fn distance(statements: [Statement], sheet: Sheet, submission: Submission) -> Int {
  statements.sum(it => points_on(it, sheet, submission))
}

// The distance of a candidate who skipped everything.
pub spec fn greatest_distance(statements: [Statement], sheet: Sheet) -> Int {
  statements.sum(it => points_apart(answer_to(it, sheet), none))
}

pub spec fn against_count(statements: [Statement], sheet: Sheet, submission: Submission) -> Int {
  statements.sum(it => against_on(it, sheet, submission))
}

pub spec fn skipped_count(statements: [Statement], sheet: Sheet, submission: Submission) -> Int {
  statements.count(it => {
    answer_to(it, sheet).position is not none and submission.replies.get(it.id) is none
  })
}

pub spec fn is_biggest_disagreement(
  shown: Comparison?,
  statements: [Statement],
  sheet: Sheet,
  submission: Submission,
) -> Bool {
  biggest = shown else return every it in statements { points_on(it, sheet, submission) == 0 }
  points = points_on(biggest.statement, sheet, submission)
  statements.has(biggest.statement)
    and biggest == side_by_side(biggest.statement, sheet, submission)
    and points > 0
    and (every it in statements { points_on(it, sheet, submission) <= points })
}

// Whatever the candidate skipped, one of the two is the reply that's farthest from the member, if
// any differs. There's only a second where the first is a skip.
pub spec fn hides_no_answer(
  first: Comparison?,
  second: Comparison?,
  statements: [Statement],
  sheet: Sheet,
  submission: Submission,
) -> Bool {
  if first is some(shown) and shown.reply is none {
    is_farthest_reply(second, statements, sheet, submission)
  } else {
    second is none and is_farthest_reply(first, statements, sheet, submission)
  }
}

spec fn is_farthest_reply(
  shown: Comparison?,
  statements: [Statement],
  sheet: Sheet,
  submission: Submission,
) -> Bool {
  points = if shown is some(farthest) {
    points_on(farthest.statement, sheet, submission)
  } else {
    0
  }

  (every it in statements {
    submission.replies.get(it.id) is none or points_on(it, sheet, submission) <= points
  })
    and (if shown is some(farthest) {
      statements.has(farthest.statement)
        and farthest == side_by_side(farthest.statement, sheet, submission)
        and farthest.reply is not none
        and points > 0
    })
}

// ## All the candidates

// The closest comes first, then whoever is against the member less, and the rest go by name.
pub spec fn is_in_order(matches: [Match]) -> Bool {
  every i in 1..matches.size {
    (above, below) = (matches[i - 1], matches[i])
    above.score.distance < below.score.distance
      or (above.score.distance == below.score.distance
        and above.against_count < below.against_count)
      or (above.score.distance == below.score.distance
        and above.against_count == below.against_count
        and text_order.sort_key(above.candidate.name) <= text_order.sort_key(below.candidate.name))
  }
}

pub spec fn closer_is_ahead(matches: [Match]) -> Bool {
  every i in 0..matches.size {
    every j in 0..matches.size {
      if matches[i].score.distance < matches[j].score.distance {
        i < j and matches[i].place < matches[j].place
      }
    }
  }
}

// One more than the number of candidates who are ahead.
pub spec fn place(db: State, id: Str, contest: Contest, sheet: Sheet, candidate_id: Str) -> Int {
  1 + ahead_of(rank_key(db, id, contest, sheet, candidate_id), db, id, contest, sheet)
}

pub spec fn distance_to(
  db: State,
  id: Str,
  contest: Contest,
  sheet: Sheet,
  candidate_id: Str,
) -> Int {
  distance(contest.statements, sheet, rows.submission(db, id, candidate_id))
}

// Pairs compare by their first parts, so the count only decides between equal distances.
pub spec fn rank_key(
  db: State,
  id: Str,
  contest: Contest,
  sheet: Sheet,
  candidate_id: Str,
) -> (Int, Int) {
  count = against_count(contest.statements, sheet, rows.submission(db, id, candidate_id))
  (distance_to(db, id, contest, sheet, candidate_id), count)
}

pub spec fn ahead_of(limit: (Int, Int), db: State, id: Str, contest: Contest, sheet: Sheet) -> Int {
  contest.candidates.count(it => rank_key(db, id, contest, sheet, it.id) < limit)
}

// ## All replies

// Once it's published, each candidate who was asked is there once, with their own reply.
pub spec fn is_right_debate(
  stances: [Stance],
  db: State,
  id: Str,
  saved: Election,
  statement: Statement,
) -> Bool {
  asked = saved.candidates.filter(it => rows.is_for(statement, it.office_id))
  saved.stage != :published
    or (is_permutation(stances.map(it => it.candidate), asked)
      and (every it in stances {
        it.reply == rows.submission(db, id, it.candidate.id).replies.get(statement.id)
      }))
}
