import test_tabs { BrowserTab, css }
import server/scenarios { TestClient, power_loss, start }
import ../share/scale { Position }
import ./account { joined }
import ./board { Plan, Race, Runner, refusal }
import ./main { play }
import ./people { id_of }

// The figures here were worked out by hand, from the replies in board.tests.
//
//   Statement | Mel                 | Ana | Bia | Caio
//   dues      | agree               | 1   | 2   | 0
//   sponsors  | neutral             | 1   | 2   | 4, for skipping it
//   travel    | strongly agree (×2) | 8   | 4   | 2
//   minutes   | skipped (×2)        | 0   | 0   | 0
test "a member sees the candidates in order, with each biggest disagreement"
    with scenarios, test_tabs {
  play(() => {
    (race, mel) = (board.published(), joined("mel"))
    tab = mel.open_tab("/elections/{race.id}/matches")
    tab.click("Start answering")
    for step in ["Agree", "Next", "Neutral", "Next", "Strongly agree"] { tab.click(step) }
    for step in ["This matters double to me", "Next", "This matters double to me"] {
      tab.click(step)
    }

    tab.click("See your matches")

    expect tab.texts(css(".match :is(.place, h2)")) == ["1", "caio", "2", "bia", "3", "ana"]
    expect tab.texts(css(".closeness strong")) == ["62%", "50%", "37%"]
    expect tab.texts(css(".closeness small"))
      == ["6 of 16 points apart", "8 of 16 points apart", "10 of 16 points apart"]
    expect tab.attribute(css(".closest progress"), "value") == "62"
    expect tab.texts(css(".skipped")) == ["Skipped 1 statement that you answered"]
    expect tab.texts(css(".disagreement .statement p"))
      == [board.sponsors, board.travel, board.travel, board.travel]
    expect tab.texts(css(".disagreement .position")) == [
      "Neutral", "No answer", "Strongly agree", "Agree",
      "Strongly agree", "Neutral", "Strongly agree", "Strongly disagree",
    ]
    expect tab.texts(css("blockquote")) == ["caio's reason 3", "bia's reason 3", "ana's reason 3"]
    expect tab.count(css(".double")) == 3 and tab.is_visible("3 of 4 answered")
  })
}

test "candidates who agree with a member on everything share first place"
    with scenarios, test_tabs {
  play(() => {
    (race, mel) = (board.published(), joined("mel"))
    mel.send(race.answering(3, :agree))
    tab = mel.open_tab("/elections/{race.id}/matches")
    expect tab.texts(css(".match :is(.place, h2)")) == ["1", "ana", "1", "bia", "1", "caio"]
    expect tab.texts(css(".closeness strong")) == ["100%", "100%", "100%"]
    expect tab.count(css("blockquote, .skipped")) == 0
    expect tab.is_visible("You gave the same answer to every statement that you answered.")
  })
}

test "marking a statement double can change who is closest" with scenarios {
  play(() => {
    (race, mel) = (board.published(), joined("mel"))
    mel.send(race.answering(0, :strongly_agree))
    mel.send(race.answering(2, :neutral))
    expect mel.send(Server.matches.mine(race.id)).lists[0].matches
        .map(it => "{it.place} {it.candidate.name}")
      == ["1 ana", "1 caio", "3 bia"]

    // Bia is then as close as Caio, but she's against Mel on dues.
    mel.send(race.doubling(2))
    expect mel.send(Server.matches.mine(race.id)).lists[0].matches
        .map(it => "{it.place} {it.candidate.name} {it.score.distance}")
      == ["1 caio 3", "2 bia 3", "3 ana 4"]
  })
}

test "a candidate who wrote nothing is last, and nobody is matched early" with scenarios {
  play(() => {
    (race, mel) = (board.opened(), joined("mel"))
    _ = race.client(:bia).send(race.replying(0, :strongly_agree, "Yes."))
    _ = race.client(:caio).send(race.replying(0, :strongly_disagree, "No."))
    expect refusal(race.client(:ana), Server.matches.mine(race.id))
      == "The candidates' replies haven't been published yet."
    race.publish()
    mel.send(race.answering(0, :neutral))
    matches = mel.send(Server.matches.mine(race.id)).lists[0].matches
    expect matches.map(it => "{it.candidate.name} {it.score.percent()}")
      == ["bia 50", "caio 50", "ana 0"]
  })
}

test "after a power cut, the matches are the same and the replies are still final" with scenarios {
  play(() => {
    (race, mel) = (board.published(), joined("mel"))
    mel.send(race.answering(0, :disagree))
    mel.send(race.doubling(0))
    power_loss()
    start([])
    matches = mel.send(Server.matches.mine(race.id)).lists[0].matches
    expect matches.map(it => "{it.candidate.name} {it.score.distance}")
      == ["bia 0", "caio 4", "ana 6"]
    expect refusal(race.client(:caio), race.replying(1, :agree, "Late."))
      .contains("can't be changed")
  })
}

// Mel's answers are the ones in the table above.
fn mel_in(race: Race) -> TestClient {
  mel = joined("mel")
  for index, position in [Position.agree, Position.neutral, Position.strongly_agree] {
    mel.send(race.answering(index, position))
  }

  mel.send(race.doubling(2))
  mel
}

test "a member compares every answer with one candidate's" with scenarios, test_tabs {
  play(() => {
    race = board.published()
    tab = mel_in(race).open_tab("/elections/{race.id}/matches")
    tab.click("Compare all answers with ana")
    expect tab.is_visible("I pack for Debian.") and tab.texts(css(".closeness strong")) == ["37%"]
    expect tab.texts(css(".points"))
      == ["1 point apart", "1 point apart", "8 points apart", "Not counted"]
    expect tab.texts(css("blockquote")) == [1, 2, 3, 4].map(n => "ana's reason {n}")

    // The drawing of the third statement has Ana at one end, and Mel at the other.
    expect tab.texts(css("#statement-3 .stop")) == ["a", "", "", "", "You"]
    tab.click("Farthest first")
    expect tab.texts(css(".statement p"))
      == [board.travel, board.dues, board.sponsors, board.minutes]
  })
}

test "a comparison puts a skip farthest, and what the member left out last"
    with scenarios, test_tabs {
  play(() => {
    (race, mel) = (board.published(), joined("mel"))
    for index in 0..2 { mel.send(race.answering(index, :agree)) }
    tab = mel.open_tab("/elections/{race.id}/candidates/{id_of(race.sol, "caio")}")
    expect tab.texts(css(".closeness :is(strong, small)")) == ["4 of 8 points apart", "50%"]
    tab.click("Farthest first")
    expect tab.texts(css(".ordinal")) == ["2", "1", "3", "4"]
    expect tab.texts(css(".points"))
      == ["4 points apart", "Same answer", "Not counted", "Not counted"]
  })
}

test "someone who hasn't answered can still read a candidate's replies" with scenarios, test_tabs {
  play(() => {
    (race, mel) = (board.published(), joined("mel"))
    tab = mel.open_tab("/elections/{race.id}/candidates/{id_of(race.sol, "caio")}")
    expect tab.texts(css(".position")) == ["Agree", "No answer", "Agree", "Agree"]
    expect tab.count(css(".closeness, .points")) == 0
    expect refusal(mel, Server.matches.with_candidate(race.id, id_of(race.sol, "mel")))
      == "That person isn't a candidate in this election."
  })
}

test "each statement shows who stands where, and why" with scenarios, test_tabs {
  play(() => {
    race = board.published()
    tab = mel_in(race).open_tab("/elections/{race.id}")
    tab.click("All replies")
    expect tab.texts(css("#statement-1 .camp ul")) == ["", "bia", "", "You caio", "ana"]
    expect tab.texts(css("#statement-2 .camp ul")) == ["", "", "You", "ana", "bia"]
    expect tab.texts(css(".silent")) == ["No answer from caio"]
    tab.click(css("#statement-2 summary"))
    expect tab.texts(css("#statement-2 blockquote")) == ["ana's reason 2", "bia's reason 2"]
  })
}

test "before publication, everyone sees the statements and no reply" with scenarios, test_tabs {
  play(() => {
    race = board.opened()
    _ = race.client(:ana).send(race.replying(0, :agree, "A sealed reason"))
    for reader in [race.client(:bia), race.sol, joined("mel")] {
      tab = reader.open_tab("/elections/{race.id}/statements")
      expect tab.count(css(".statement")) == 4 and not tab.received_text().contains("sealed reason")
      expect refusal(reader, Server.matches.with_candidate(race.id, id_of(race.sol, "ana")))
        == "The candidates' replies haven't been published yet."
    }
  })
}

test "a member can read it all in Portuguese, refusals too" with scenarios, test_tabs {
  play(() => {
    race = board.published()
    tab = mel_in(race).open_tab("/elections/{race.id}/matches")
    tab.click("Account menu")
    tab.click("Português")
    expect tab.is_visible("Pulou 1 afirmação que você respondeu")
    expect tab.texts(css(".closest :is(.closeness small, .position)"))
      == ["Distância: 6 de 16 pontos", "Neutro", "Sem resposta", "Concordo totalmente", "Concordo"]
    expect tab.is_visible("Sua maior divergência entre as que a candidatura respondeu")
    tab.visit("/elections/{race.id}/reply")
    expect tab.is_visible("Você não concorre nesta eleição.")
  })
}

// Ana and Bia give the same replies to three statements, except that Bia skips the third.
const with_a_skip = Plan {
  statements: [board.dues, board.sponsors, board.travel],
  runners: [
    Runner { person: :ana, positions: [:disagree, :strongly_agree, :strongly_agree] },
    Runner { person: :bia, positions: [:disagree, :strongly_agree, none] },
  ],
}

fn matches_of(race: Race, name: Str, positions: [Position], double: Int? = none) -> BrowserTab {
  member = joined(name)
  for index, position in positions { member.send(race.answering(index, position)) }
  if double is some(index) { member.send(race.doubling(index)) }
  member.open_tab("/elections/{race.id}/matches")
}

// The name and percentage on a card, and then each label, statement, position and explanation.
fn card(tab: BrowserTab, number: Int) -> Text {
  parts = "h2, .closeness strong, .statement > *, .position, blockquote"
  tab.texts(css(".match:nth-child({number}) :is({parts})")).join(" | ")
}

const biggest = "Your biggest disagreement"
const skipped = "Your biggest disagreement: a statement that they skipped"
const answered = "Your biggest disagreement among those that they answered"

test "a skip doesn't hide a disagreement that was answered" with scenarios, test_tabs {
  play(() => {
    race = board.published(with_a_skip)
    mels = [Position.strongly_agree; 3]
    tab = matches_of(race, "mel", mels)
    on_dues = "{board.dues} | Strongly agree | Disagree"
    expect card(tab, 1) == "ana | 75% | {biggest} | {on_dues} | ana's reason 1"
    expect card(tab, 2)
      == "bia | 41% | {skipped} | {board.travel} | Strongly agree | No answer | "
        + "{answered} | {on_dues} | bia's reason 1"

    doubled = matches_of(race, "mel2", mels, double: 0)
    expect card(doubled, 1) == "ana | 62% | {biggest} | {on_dues} | ana's reason 1"
    expect card(doubled, 2) == "bia | 37% | {biggest} | {on_dues} | bia's reason 1"
  })
}

test "beside a skip goes the biggest answered disagreement, if there's one"
    with scenarios, test_tabs {
  play(() => {
    race = board.published(with_a_skip)
    expect card(matches_of(race, "noa", [:disagree, :strongly_agree, :neutral]), 2)
      == "bia | 66% | {biggest} | {board.travel} | Neutral | No answer"

    skip = "{skipped} | {board.travel} | Neutral | No answer"
    ruis = [Position.neutral, Position.agree, Position.neutral]
    expect card(matches_of(race, "rui", ruis), 2)
      == "bia | 50% | {skip} | {answered} | {board.dues} | Neutral | Disagree | bia's reason 1"
    expect card(matches_of(race, "rui2", ruis, double: 1), 2)
      == "bia | 56% | {skip} | {answered} | {board.sponsors} | Agree | Strongly agree | "
        + "bia's reason 2"
  })
}
