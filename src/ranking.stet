// Puts the candidates in order for one member.
import ../share/closeness { Comparison, Score }
import ./election { Candidate }

// A candidate, compared with the member on each statement that the candidate was asked.
pub data Contender { candidate: Candidate, comparisons: List<Comparison> }

pub data Match {
  candidate: Candidate,
  place: Int,  // The closest is 1. Candidates with the same rank key share a place.
  score: Score,
  against_count: Int,
  skipped_count: Int,  // Of the statements that the member answered.
  biggest_disagreement: Comparison?,
  answered_disagreement: Comparison?,  // If the biggest is a skip, the biggest that isn't.
}

// What candidates are ranked by: the distance, and then how often they're against the member. The
// lower key is ahead.
pub type RankKey = (Int, Int)

pub fn Contender.rank_key(self) -> RankKey {
  (closeness.score(@comparisons).distance, closeness.against_count(@comparisons))
}

pub fn Match.rank_key(self) -> RankKey { (@score.distance, @against_count) }

// Lists them by rank key. Those with the same one stay in the order that they were given in.
pub fn rank(contenders: [Contender]) -> List<Match> {
  // Everyone is listed once, with their own score and their own biggest disagreement.
  claim is_permutation(
    result,
    contenders.map(it => match_for(it, contenders.map(other => other.rank_key()))),
  )
  claim is_permutation(result.map(it => it.candidate), contenders.map(it => it.candidate))

  // The lowest key comes first, and ties keep their order.
  claim every i in 1..result.size { result[i - 1].rank_key() <= result[i].rank_key() }
  claim every i in 1..result.size {
    if result[i - 1].rank_key() == result[i].rank_key() {
      any later in 0..contenders.size {
        any earlier in 0..later {
          contenders[earlier].candidate == result[i - 1].candidate
            and contenders[later].candidate == result[i].candidate
        }
      }
    }
  }

  // A place is one more than the number of candidates who are ahead.
  claim every it in result {
    it.place == 1 + contenders.count(other => other.rank_key() < it.rank_key())
  }

  keys = contenders.map(it => it.rank_key())
  var matches = contenders.map(it => match_for(it, keys))
  matches.sort_by(it => it.rank_key())
  matches
}

fn match_for(contender: Contender, everyone: [RankKey]) -> Match {
  claim result.candidate == contender.candidate
  claim result.score == closeness.score(contender.comparisons)
  claim result.against_count == closeness.against_count(contender.comparisons)
  claim result.biggest_disagreement == closeness.biggest_disagreement(contender.comparisons)
  claim result.answered_disagreement == closeness.answered_disagreement(contender.comparisons)
  claim result.skipped_count
    == contender.comparisons.count(it => it.answer.position is not none and it.reply is none)
  claim result.place == 1 + everyone.count(it => it < result.rank_key())

  comparisons = contender.comparisons
  own_key = contender.rank_key()
  Match {
    candidate: contender.candidate,
    place: 1 + everyone.count(it => it < own_key),
    score: closeness.score(comparisons),
    against_count: closeness.against_count(comparisons),
    skipped_count: comparisons.count(it => it.answer.position is not none and it.reply is none),
    biggest_disagreement: closeness.biggest_disagreement(comparisons),
    answered_disagreement: closeness.answered_disagreement(comparisons),
  }
}
