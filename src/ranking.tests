import ../share/questionnaire { Answer, Reply, Statement, Wording }
import ../share/scale { Position }

// What a member and three candidates said about one statement.
data Row { mine: Answer, ana: Position?, bia: Position?, caio: Position? }

fn contender(name: Str, rows: [Row], position_in: fn(Row) -> Position?) -> Contender {
  comparisons = rows.map(row => Comparison {
    statement: Statement { id: "s", wording: Wording { text: "A statement." } },
    answer: row.mine,
    reply: position_in(row).map(position => Reply { position, explanation: "Because." }),
  })

  Contender { candidate: Candidate { id: name, name }, comparisons }
}

fn ranked(rows: [Row]) -> List<Match> {
  rank([
    contender("ana", rows, row => row.ana),
    contender("bia", rows, row => row.bia),
    contender("caio", rows, row => row.caio),
  ])
}

fn place_of_ana(rows: [Row]) -> Int {
  (ranked(rows).first_where(it => it.candidate.id == "ana") else panic("not listed")).place
}

// Each match's place, name, distance and count against the member.
fn summary(matches: [Match]) -> List<Text> {
  matches.map(it => "{it.place} {it.candidate.name} {it.score.distance} {it.against_count}")
}

expect rank([]).is_empty()

test "equally close candidates share a place, and the next place is passed over" {
  mine = Answer { position: :agree }
  matches = ranked([Row { mine, ana: none, bia: :strongly_agree, caio: :neutral }])
  expect matches.map(it => "{it.place} {it.candidate.name} {it.score.percent()}")
    == ["1 bia 75", "1 caio 75", "3 ana 0"]
  expect matches.map(it => it.skipped_count) == [0, 0, 1]
}

test "at one distance, whoever is against the member less is ahead" {
  mine = Answer { position: :agree }
  matches = ranked([
    Row { mine, ana: :disagree, bia: :neutral, caio: :neutral },
    Row { mine, ana: :agree, bia: :neutral, caio: :neutral },
    Row { mine, ana: :agree, bia: :agree, caio: :neutral },
  ])

  // Caio is never against the member, but he's farther than Ana.
  expect summary(matches) == ["1 bia 2 0", "2 ana 2 1", "3 caio 3 0"]
}

test "hiding the opposite reply behind a skip doesn't win a tie" {
  mine = Answer { position: :strongly_agree, is_double: each(false, true) }
  times = if mine.is_double { 2 } else { 1 }
  matches = ranked([Row { mine, ana: :strongly_disagree, bia: none, caio: :strongly_disagree }])
  expect summary(matches) == ["ana", "bia", "caio"].map(name => "1 {name} {4 * times} {times}")
}

test "a candidate never gains a place by dodging" (rows: List<Row>, choice: u8) {
  if rows.is_empty() { return }
  var dodging = copy rows
  dodging[Int(choice) % rows.size].ana = none
  expect place_of_ana(dodging) >= place_of_ana(rows)
}
