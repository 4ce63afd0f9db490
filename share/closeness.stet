// How close a candidate's replies come to a member's answers.
import ./questionnaire { Answer, Reply, Statement }
import ./scale { Position, Steps, widest_gap }

// One statement, with what the member and the candidate each said about it.
pub data Comparison { statement: Statement, answer: Answer, reply: Reply? }

// Gives a comparison for each statement, in order. Both maps are by statement id.
pub fn compare(
  statements: [Statement],
  answers: Map<Text, Answer>,
  replies: Map<Text, Reply>,
) -> List<Comparison> {
  claim result.size == statements.size
  claim every i in 0..statements.size {
    result[i].statement == statements[i]
      and result[i].reply == replies.get(statements[i].id)
      and result[i].answer == (answers.get(statements[i].id) else Answer {})
  }

  statements.map(statement => Comparison {
    statement,
    answer: answers.get(statement.id) else Answer {},
    reply: replies.get(statement.id),
  })
}

// The steps between two positions. A candidate who skipped is as far away as anyone can be.
fn gap(member: Position, candidate: Position?) -> Steps {
  claim if candidate is some(position) {
    result == (Int(member) - Int(position)).abs()
  } else {
    result == 4
  }

  theirs = candidate else return widest_gap
  (member.step() - theirs.step()).abs()
}

// How many times a statement counts. One that the member left out counts for no candidate.
table weight(position: Position?, is_double: Bool) -> Int {
  none    | _     => 0
  some(_) | false => 1
  some(_) | true  => 2
}

pub fn Comparison.distance(self) -> Int {
  claim 0 <= result <= @greatest_distance()
  claim if @reply is none { result == @greatest_distance() }
  claim if @answer.position is some(position) {
    result == gap(position, @reply?.position) * (if @answer.is_double { 2 } else { 1 })
  }

  mine = @answer.position else return 0
  gap(mine, @reply?.position) * weight(mine, @answer.is_double)
}

pub fn Comparison.greatest_distance(self) -> Int {
  claim result == if @answer.position is none { 0 } else if @answer.is_double { 8 } else { 4 }

  widest_gap * weight(@answer.position, @answer.is_double)
}

// Whether the two are on opposite sides. A skip is against a strong position too, since it's no
// farther from one than the opposite reply is, and hiding that reply mustn't win a tie.
fn is_against(member: Position, candidate: Position?) -> Bool {
  position = candidate else return member is :strongly_agree | :strongly_disagree
  (mine, middle, theirs) = (member.step(), Position.neutral.step(), position.step())
  mine < middle < theirs or theirs < middle < mine
}

fn Comparison.against_count(self) -> Int {
  mine = @answer.position else return 0
  if is_against(mine, @reply?.position) { weight(mine, @answer.is_double) } else { 0 }
}

// How often the candidate is against the member, which breaks a tie in distance.
pub fn against_count(comparisons: [Comparison]) -> Int { comparisons.sum(it => it.against_count()) }

// A candidate's distance from a member, out of the greatest that it could have been.
pub data Score { distance: Int, out_of: Int }

pub fn score(comparisons: [Comparison]) -> Score {
  claim 0 <= result.distance <= result.out_of
  claim result.distance == comparisons.sum(it => it.distance())

  // That's 4 for each statement that the member answered, and 4 more if it counts double.
  claim result.out_of
    == 4 * comparisons.count(it => it.answer.position is not none)
      + 4 * comparisons.count(it => it.answer.position is not none and it.answer.is_double)

  Score {
    distance: comparisons.sum(it => it.distance()),
    out_of: comparisons.sum(it => it.greatest_distance()),
  }
}

// This rounds down, so that 100% is never shown for a candidate who differs at all.
pub fn Score.percent(self) -> Int {
  claim if 0 <= @distance <= @out_of {
    0 <= result <= 100 and (result == 100) == (@distance == 0 and @out_of > 0)
  }

  // It's 100 less the distance's share, to the whole number at or below that.
  claim if 0 <= @distance <= @out_of and @out_of > 0 {
    result * @out_of <= 100 * @out_of - 100 * @distance < (result + 1) * @out_of
  }

  claim if @out_of == 0 { result == 0 }

  if @out_of == 0 { 0 } else { (@out_of - @distance) * 100 / @out_of }
}

// Returns where the two are farthest apart, or none if they agree on everything. Of equals, a real
// answer comes before a skip, since it has an explanation, and then the earlier statement wins.
pub fn biggest_disagreement(comparisons: [Comparison]) -> Comparison? {
  claim if result is some(biggest) {
    comparisons.has(biggest)
      and biggest.distance() > 0
      and (every other in comparisons { other.distance() <= biggest.distance() })
  } else {
    every other in comparisons { other.distance() == 0 }
  }

  // A skip is only shown if no real answer is as far away, and then it's the first of its kind.
  claim if result is some(biggest) {
    every other in comparisons {
      if other.distance() == biggest.distance() and other.reply is not none {
        biggest.reply is not none
      }
    }
  }

  claim if result is some(biggest) {
    biggest == comparisons.first_where(it => {
      it.distance() == biggest.distance() and (it.reply is none) == (biggest.reply is none)
    })
  }

  farthest = try comparisons.map(it => it.distance()).max()
  if farthest == 0 { return none }
  if comparisons.first_where(it => it.distance() == farthest and it.reply is not none)
      is some(found) {
    return found
  }

  comparisons.first_where(it => it.distance() == farthest)
}

// Where the biggest disagreement is a skip, returns the biggest among the statements that the
// candidate did answer, so that dodging one doesn't hide their reply to another.
pub fn answered_disagreement(comparisons: [Comparison]) -> Comparison? {
  // Of equals, the earlier statement wins.
  claim if result is some(biggest) {
    biggest
      == comparisons.first_where(it => it.reply is not none and it.distance() == biggest.distance())
  }

  overall = try biggest_disagreement(comparisons)
  if overall.reply is not none { return none }
  biggest_disagreement(comparisons.filter(it => it.reply is not none))
}
