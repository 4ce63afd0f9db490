import ../share/questionnaire { Answer, Reply, Statement, Wording }
import ../share/scale { Position }

// What a member and three candidates said about one statement.
data Row { mine: Answer, ana: Position?, bia: Position?, caio: Position? }

fn contender(name: Str, rows: [Row], position_in: fn(Row) -> Position?) -> Contender {
  comparisons = rows.map(row => Comparison {
    statement: Statement { id: "s", wording: Wording { text: "A statement." } },
    answer: row.mine,
    reply: position_in(row).map(position => Reply { position, explanation: "Because." }),
  })

  Contender { candidate: Candidate { id: name, name }, comparisons }
}

fn ranked(rows: [Row]) -> List<Match> {
  rank([
    contender("ana", rows, row => row.ana),
    contender("bia", rows, row => row.bia),
    contender("caio", rows, row => row.caio),
  ])
}

fn place_of_ana(rows: [Row]) -> Int {
  (ranked(rows).first_where(it => it.candidate.id == "ana") else panic("not listed")).place
}

expect rank([]).is_empty()

test "equally close candidates share a place, and the next place is passed over" {
  mine = Answer { position: :agree }
  matches = ranked([Row { mine, ana: none, bia: :strongly_agree, caio: :neutral }])
  expect matches.map(it => "{it.place} {it.candidate.name} {it.score.percent()}")
    == ["1 bia 75", "1 caio 75", "3 ana 0"]
  expect matches.map(it => it.skipped_count) == [0, 0, 1]
}

test "a candidate never gains a place by dodging" (rows: List<Row>, choice: u8) {
  if rows.is_empty() { return }
  var dodging = copy rows
  dodging[Int(choice) % rows.size].ana = none
  expect place_of_ana(dodging) >= place_of_ana(rows)
}
