// One office's list of matches, which `matches.mine` sends.
import extra/text_order
import ../share/closeness
import ../share/office { Office }
import ./access
import ./election { Candidate, Contest, Election, Sheet, by_name }
import ./match_lemmas { counts_agree, is_public }
import ./match_reads { contenders_in, list_in }
import ./match_rules
import ./ranking { Contender, Match }
import ./rows
import ./state { State }

// `matches` is empty until the member has answered a statement that the office is asked.
pub data MatchList { office: Office?, has_candidates: Bool, matches: List<Match> }

pub fn list_for(db: State, id: Str, saved: Election, sheet: Sheet, office: Office?) -> MatchList {
  proved require db.elections.row(id) == saved and saved.stage == :published
  spec theirs = match_rules.contest_for(saved, office?.id)
  claim result.office == office and result.has_candidates == (theirs.candidates.size > 0)
  claim match_rules.is_right_list(result.matches, db, id, theirs, sheet)
  claim result == list_in(db, id, theirs, sheet, office)

  contest = saved.contest(office?.id)
  prove identical(contest, theirs)
  has_answered = contest.statements.any(it => sheet.answers.get(it.id)?.position is not none)
  MatchList {
    office,
    has_candidates: not contest.candidates.is_empty(),
    matches: if has_answered { ranked(db, id, contest, sheet) } else { [] },
  }
}

fn ranked(db: State, id: Str, contest: Contest, sheet: Sheet) -> List<Match> {
  proved require every it in contest.candidates { is_public(db, id, contest, it) }
  claim is_permutation(result.map(it => it.candidate), contest.candidates)
  claim every it in result { match_rules.is_right(it, db, id, contest, sheet) }
  claim match_rules.is_in_order(result)
  claim identical(result, ranking.rank(contenders_in(db, id, contest, sheet)))

  in_order = by_name(contest.candidates)
  contenders = in_order.map(it => contender(db, id, contest, sheet, it))
  prove identical(contenders, contenders_in(db, id, contest, sheet))
  prove contenders.map(it => it.candidate) == in_order
  prove every it in contenders {
    it.rank_key() == match_rules.rank_key(db, id, contest, sheet, it.candidate.id)
  }

  // This step keeps the proof of the order quick.
  prove every later in 0..contenders.size {
    every earlier in 0..later {
      text_order.sort_key(contenders[earlier].candidate.name)
        <= text_order.sort_key(contenders[later].candidate.name)
    }
  }

  matches = ranking.rank(contenders)
  prove every it in matches {
    it.rank_key() == match_rules.rank_key(db, id, contest, sheet, it.candidate.id)
  }

  prove every it in matches {
    it.place == match_rules.place(db, id, contest, sheet, it.candidate.id)
  } by {
    counts_agree(contenders, it.rank_key(), db, id, contest, sheet)
  }

  matches
}

fn contender(
  db: State,
  id: Str,
  contest: Contest,
  sheet: Sheet,
  candidate: Candidate,
) -> Contender {
  proved require is_public(db, id, contest, candidate)
  spec statements = contest.statements
  spec theirs = rows.submission(db, id, candidate.id)
  claim result.candidate == candidate
  claim result.comparisons == statements.map(it => match_rules.side_by_side(it, sheet, theirs))
  claim closeness.score(result.comparisons).distance
    == match_rules.distance(statements, sheet, theirs)
  claim closeness.score(result.comparisons).out_of
    == match_rules.greatest_distance(statements, sheet)
  claim closeness.against_count(result.comparisons)
    == match_rules.against_count(statements, sheet, theirs)
  claim result.comparisons.count(it => it.answer.position is not none and it.reply is none)
    == match_rules.skipped_count(statements, sheet, theirs)
  claim match_rules.is_biggest_disagreement(
    closeness.biggest_disagreement(result.comparisons),
    statements,
    sheet,
    theirs,
  )

  claim match_rules.hides_no_answer(
    closeness.biggest_disagreement(result.comparisons),
    closeness.answered_disagreement(result.comparisons),
    statements,
    sheet,
    theirs,
  )

  replies = access.published_replies(db, id, candidate)
  comparisons = closeness.compare(contest.statements, sheet.answers, replies)
  prove comparisons == statements.map(it => match_rules.side_by_side(it, sheet, theirs))
  Contender { candidate, comparisons }
}
