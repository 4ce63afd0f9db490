// Candidates at the same distance. The figures were worked out by hand.
import calls { Edit }
import test_tabs { BrowserTab, css, wait }
import server/scenarios { TestClient }
import ../share/details { Details }
import ../share/office { Terms }
import ../share/questionnaire { Reply, Wording }
import ../share/scale { Position }
import ./account { joined }
import ./answers
import ./board
import ./candidates
import ./desk
import ./main { play }
import ./offices
import ./people { invited }
import ./replies
import ./statements

// A candidate, and their reply to each statement.
data Runner { name: Text, positions: List<Position?> }

// A published election, and a member who has answered it.
data Voter { id: Text, statement_ids: List<Text>, client: TestClient }

fn voter_in(office: Terms?, runners: [Runner], own: [Position]) -> Voter {
  (sol, _) = invited("sol", :secretary)
  id = sol.send(Server.desk.create(Details { title: "Council 2027" }))
  if office is some(terms) { sol.send(Server.offices.add(id, terms)) }
  for i in 0..own.size {
    sol.send(Server.statements.add(id, Wording { text: "Number {i + 1}." }))
  }

  draft = sol.send(Server.desk.get(id))
  statement_ids = draft.statements.map(it => it.id)

  // They're added out of alphabetical order, so that a list which isn't sorted gets noticed.
  var clients = List<TestClient>()
  for runner in reverse runners {
    (client, user_id) = invited(runner.name)
    sol.send(Server.candidates.add(id, user_id, office_id: draft.offices.first()?.id))
    clients.insert(0, client)
  }

  sol.send(Server.desk.open(id, board.seen_desk(sol, id)))
  for at, runner in runners {
    for i, choice in runner.positions {
      reply = Reply { position: choice else continue, explanation: "Because." }
      _ = clients[at].send(Server.replies.write(id, statement_ids[i], Edit.of(none, some(reply))))
    }
  }

  sol.send(Server.desk.publish(id, board.seen_desk(sol, id)))
  voter = Voter { id, statement_ids, client: joined("mel") }
  for index, position in own { voter.answer(index, position) }
  voter
}

fn Voter.answer(self, index: Int, position: Position?) {
  @client.send(Server.answers.set_position(@statement_ids[index], @id, position))
}

fn Voter.set_double(self, index: Int, is_double: Bool) {
  @client.send(Server.answers.set_double(@statement_ids[index], @id, is_double))
}

fn Voter.open_matches(self) -> BrowserTab { @client.open_tab("/elections/{@id}/matches") }

// Each card's place, name, count if it gives one, and percentage.
fn cards(tab: BrowserTab) -> List<Text> {
  parts = ".place, h2, h3, .against, .closeness strong"
  List.filled_by(tab.count(css(".match")), i => {
    tab.texts(css(".match:nth-child({i + 1}) :is({parts})")).join(" | ")
  })
}

fn highlighted(tab: BrowserTab) -> List<Text> { tab.texts(css(".closest :is(h2, h3)")) }

const zero = "Tie-break: against you 0 times"
const once = "Tie-break: against you 1 time"
const twice = "Tie-break: against you 2 times"

const council: List<Runner> = [
  Runner { name: "ana", positions: [:agree, :agree, :disagree, :neutral] },
  Runner { name: "bia", positions: [:strongly_agree, :disagree, :disagree, :neutral] },
  Runner { name: "caio", positions: [:agree, :neutral, :disagree, :neutral] },
  Runner { name: "davi", positions: [:strongly_agree, :agree, :disagree, :strongly_disagree] },
  Runner { name: "eva", positions: [:neutral, :neutral, :neutral, :neutral] },
]

fn mel_in_council(runners: [Runner]) -> Voter {
  voter_in(Terms { name: "Council", seats: 2 }, runners, [
    :strongly_agree, :agree, :disagree, :neutral,
  ])
}

test "the count only breaks a tie, and equal counts still share a place" with scenarios, test_tabs {
  play(() => {
    tab = mel_in_council(council).open_matches()
    expect cards(tab) == [
      "1 | ana | 93%",
      "2 | caio | {zero} | 87%",
      "2 | davi | {zero} | 87%",
      "4 | bia | {once} | 87%",
      "5 | eva | 75%",
    ]
    expect highlighted(tab) == ["ana", "caio", "davi"]
    expect tab.texts(css(".tie")) == ["Because of a tie, 3 candidates are highlighted for 2 seats."]
  })
}

test "a tie that's broken highlights no extra card" with scenarios, test_tabs {
  play(() => {
    tab = mel_in_council(council.filter(it => it.name != "davi")).open_matches()
    expect cards(tab)
      == ["1 | ana | 93%", "2 | caio | {zero} | 87%", "3 | bia | {once} | 87%", "4 | eva | 75%"]
    expect highlighted(tab) == ["ana", "caio"] and tab.count(css(".tie")) == 0
  })
}

test "nobody is against a member on what they left unanswered" with scenarios, test_tabs {
  play(() => {
    mel = mel_in_council(council)
    mel.answer(1, none)
    expect cards(mel.open_matches()) == [
      "1 | bia | 100%",
      "2 | ana | 91%",
      "2 | caio | 91%",
      "4 | davi | 83%",
      "5 | eva | 75%",
    ]
  })
}

test "with no offices, a tie is broken too, and a double statement counts twice"
    with scenarios, test_tabs {
  play(() => {
    runners = [
      Runner { name: "ana", positions: [:disagree, :agree, :agree] },
      Runner { name: "bia", positions: [:agree, :disagree, :disagree] },
      Runner { name: "caio", positions: [:agree, :strongly_disagree, :strongly_agree] },
    ]

    voter = voter_in(none, runners, [:agree, :agree, :agree])
    voter.set_double(0, true)
    tab = voter.open_matches()
    expect cards(tab)
      == ["1 | caio | {once} | 75%", "2 | ana | {twice} | 75%", "2 | bia | {twice} | 75%"]
    expect highlighted(tab) == ["caio"]

    voter.set_double(0, false)
    tab.reload()
    expect cards(tab) == ["1 | ana | 83%", "2 | caio | {once} | 66%", "3 | bia | {twice} | 66%"]
  })
}

test "a candidate who skips doesn't get ahead of one who owns up" with scenarios, test_tabs {
  play(() => {
    runners = [
      Runner { name: "ana", positions: [:strongly_disagree, :agree] },
      Runner { name: "bia", positions: [none, :agree] },
      Runner { name: "caio", positions: [:strongly_agree, none] },
    ]

    // Caio's skip hides nothing: any reply of his would have been closer.
    expect cards(voter_in(none, runners, [:strongly_agree, :agree]).open_matches())
      == ["1 | caio | {zero} | 50%", "2 | ana | {once} | 50%", "2 | bia | {once} | 50%"]
  })
}

test "the tie-break is explained, in both languages" with scenarios, test_tabs {
  play(() => {
    tab = mel_in_council(council).open_matches()
    method = tab.texts(css(".method li")).join(" ")
    expect method.contains("At the same distance, whoever is against you fewer times comes first.")
    expect method.contains("when they skipped a statement that you strongly agree or strongly")

    tab.click("Account menu")
    tab.click("Português")
    expect tab.texts(css(".against"))
      == ["0 vezes", "0 vezes", "1 vez"].map(times => "Desempate: contra você {times}")
    translated = tab.texts(css(".method li")).join(" ")
    expect translated.contains("vem primeiro quem está contra você menos vezes.")
    expect translated.contains("quando ela pulou uma afirmação com que você concorda totalmente")
  })
}

test "on a laptop, the explanation fits the window while the list scrolls"
    with scenarios, test_tabs {
  play(() => {
    tab = mel_in_council(council).open_matches()
    tab.resize(1280, 640)
    tab.click(css(".office-links a"))
    wait(1s)
    aside = tab.bounding_box(css("aside"))
    expect 0.0 <= aside.y and aside.y + aside.height <= 640.0
  })
}
