import ./questionnaire { Wording }

fn compared(id: Str, mine: Position?, theirs: Position?, is_double: Bool = false) -> Comparison {
  Comparison {
    statement: Statement { id, wording: Wording { text: "A statement." } },
    answer: Answer { position: mine, is_double },
    reply: theirs.map(position => Reply { position, explanation: "Because." }),
  }
}

fn biggest_id(comparisons: [Comparison]) -> Text {
  biggest_disagreement(comparisons)?.statement.id else "none"
}

test "a score adds up the steps, and counts some twice" {
  found = score([
    compared("a", :agree, :agree),                      // 0 of 4
    compared("b", :agree, :disagree, is_double: true),  // 4 of 8
    compared("c", :strongly_disagree, :disagree),       // 1 of 4
    compared("d", :neutral, none),                      // 4 of 4
    compared("e", none, :agree, is_double: true),       // left out
    compared("f", none, none),                          // left out
  ])
  expect found == Score { distance: 9, out_of: 20 }
  expect found.percent() == 55
}

expect score([]).percent() == 0
expect Score { distance: 1, out_of: 400 }.percent() == 99
expect Score { distance: 0, out_of: 4 }.percent() == 100

test "a candidate is against a member from the other side, or by skipping a strong position" {
  replies = Position.all.map(it => some(it)) + [none]
  counts = Position.all.map(mine => {
    replies.map(theirs => "{against_count([compared("a", mine, theirs)])}").join(" ")
  })

  // Each row is a member's position. The columns are the candidate's, and then a skip.
  expect counts == [
    "0 0 0 1 1 1",  // strongly disagree
    "0 0 0 1 1 0",  // disagree
    "0 0 0 0 0 0",  // neutral
    "1 1 0 0 0 0",  // agree
    "1 1 0 0 0 1",  // strongly agree
  ]
}

test "a double statement is against twice, and an unanswered one isn't at all" {
  found = against_count([
    compared("a", :agree, :strongly_disagree),                 // 1
    compared("b", :disagree, :agree, is_double: true),         // 2
    compared("c", :strongly_disagree, none, is_double: true),  // 2
    compared("d", :agree, :neutral, is_double: true),          // 0
    compared("e", none, :disagree, is_double: true),           // left out
    compared("f", none, none),                                 // left out
  ])
  expect found == 5
}

test "the biggest disagreement goes by weight, then by a real answer, then by order" {
  three_steps = compared("three", :agree, :strongly_disagree)
  two_doubled = compared("two doubled", :agree, :disagree, is_double: true)
  opposite = compared("opposite", :strongly_agree, :strongly_disagree)
  skipped = compared("skipped", :neutral, none)
  expect biggest_id([three_steps, two_doubled]) == "two doubled"
  expect biggest_id([three_steps, skipped]) == "skipped"
  expect biggest_id([skipped, opposite, two_doubled]) == "opposite"
  expect biggest_id([compared("same", :agree, :agree), compared("out", none, none)]) == "none"
  expect biggest_id([]) == "none"
}
