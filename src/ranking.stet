// Puts the candidates in order for one member.
import ../share/closeness { Comparison, Score }
import ./election { Candidate }

// A candidate, compared with the member on every statement.
pub data Contender { candidate: Candidate, comparisons: List<Comparison> }

pub data Match {
  candidate: Candidate,
  place: Int,  // The closest is 1. Candidates who are equally close share a place.
  score: Score,
  skipped_count: Int,  // Of the statements that the member answered.
  biggest_disagreement: Comparison?,
  answered_disagreement: Comparison?,  // If the biggest is a skip, the biggest that isn't.
}

// Lists the closest first. Those who are equally close stay in the order that they were given in.
pub fn rank(contenders: [Contender]) -> List<Match> {
  // Everyone is listed once, with their own score and their own biggest disagreement.
  claim is_permutation(result, contenders.map(it => match_for(it, contenders)))
  claim is_permutation(result.map(it => it.candidate), contenders.map(it => it.candidate))

  // The closest comes first, and ties keep their order.
  claim every i in 1..result.size { result[i - 1].score.distance <= result[i].score.distance }
  claim every i in 1..result.size {
    if result[i - 1].score.distance == result[i].score.distance {
      any later in 0..contenders.size {
        any earlier in 0..later {
          contenders[earlier].candidate == result[i - 1].candidate
            and contenders[later].candidate == result[i].candidate
        }
      }
    }
  }

  // A place is one more than the number of candidates who are closer.
  claim every it in result {
    it.place
      == 1
        + contenders.count(other => closeness.score(other.comparisons).distance < it.score.distance)
  }

  var matches = contenders.map(it => match_for(it, contenders))
  matches.sort_by(it => it.score.distance)
  matches
}

fn match_for(contender: Contender, everyone: [Contender]) -> Match {
  claim result.candidate == contender.candidate
  claim result.score == closeness.score(contender.comparisons)
  claim result.biggest_disagreement == closeness.biggest_disagreement(contender.comparisons)
  claim result.answered_disagreement == closeness.answered_disagreement(contender.comparisons)
  claim result.skipped_count
    == contender.comparisons.count(it => it.answer.position is not none and it.reply is none)
  claim result.place
    == 1 + everyone.count(it => closeness.score(it.comparisons).distance < result.score.distance)

  comparisons = contender.comparisons
  score = closeness.score(comparisons)
  Match {
    candidate: contender.candidate,
    place: 1 + everyone.count(it => closeness.score(it.comparisons).distance < score.distance),
    score,
    skipped_count: comparisons.count(it => it.answer.position is not none and it.reply is none),
    biggest_disagreement: closeness.biggest_disagreement(comparisons),
    answered_disagreement: closeness.answered_disagreement(comparisons),
  }
}
