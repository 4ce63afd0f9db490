// Puts the candidates in order for one member.
import ../share/closeness { Comparison, Score }
import ./election { Candidate }

// A candidate, compared with the member on every statement.
pub data Contender { candidate: Candidate, comparisons: List<Comparison> }

pub data Match {
  candidate: Candidate,
  place: Int,  // The closest is 1. Candidates with the same standing share a place.
  score: Score,
  against_count: Int,
  skipped_count: Int,  // Of the statements that the member answered.
  biggest_disagreement: Comparison?,
  answered_disagreement: Comparison?,  // If the biggest is a skip, the biggest that isn't.
}

// The distance, and then how often they're against the member. The lower standing is ahead.
pub type Standing = (Int, Int)

pub fn Contender.standing(self) -> Standing {
  (closeness.score(@comparisons).distance, closeness.against_count(@comparisons))
}

pub fn Match.standing(self) -> Standing { (@score.distance, @against_count) }

// Lists them by standing. Those with the same one stay in the order that they were given in.
pub fn rank(contenders: [Contender]) -> List<Match> {
  // Everyone is listed once, with their own score and their own biggest disagreement.
  claim is_permutation(
    result,
    contenders.map(it => match_for(it, contenders.map(other => other.standing()))),
  )
  claim is_permutation(result.map(it => it.candidate), contenders.map(it => it.candidate))

  // The lowest standing comes first, and ties keep their order.
  claim every i in 1..result.size { result[i - 1].standing() <= result[i].standing() }
  claim every i in 1..result.size {
    if result[i - 1].standing() == result[i].standing() {
      any later in 0..contenders.size {
        any earlier in 0..later {
          contenders[earlier].candidate == result[i - 1].candidate
            and contenders[later].candidate == result[i].candidate
        }
      }
    }
  }

  // A place is one more than the number of candidates who are ahead.
  claim every it in result {
    it.place == 1 + contenders.count(other => other.standing() < it.standing())
  }

  standings = contenders.map(it => it.standing())
  var matches = contenders.map(it => match_for(it, standings))
  matches.sort_by(it => it.standing())
  matches
}

fn match_for(contender: Contender, everyone: [Standing]) -> Match {
  claim result.candidate == contender.candidate
  claim result.score == closeness.score(contender.comparisons)
  claim result.against_count == closeness.against_count(contender.comparisons)
  claim result.biggest_disagreement == closeness.biggest_disagreement(contender.comparisons)
  claim result.answered_disagreement == closeness.answered_disagreement(contender.comparisons)
  claim result.skipped_count
    == contender.comparisons.count(it => it.answer.position is not none and it.reply is none)
  claim result.place == 1 + everyone.count(it => it < result.standing())

  comparisons = contender.comparisons
  standing = contender.standing()
  Match {
    candidate: contender.candidate,
    place: 1 + everyone.count(it => it < standing),
    score: closeness.score(comparisons),
    against_count: closeness.against_count(comparisons),
    skipped_count: comparisons.count(it => it.answer.position is not none and it.reply is none),
    biggest_disagreement: closeness.biggest_disagreement(comparisons),
    answered_disagreement: closeness.answered_disagreement(comparisons),
  }
}
