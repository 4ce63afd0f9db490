// Candidates at the same distance. The figures were worked out by hand.
import test_tabs { BrowserTab, css, wait }
import server/scenarios { TestClient }
import ../share/scale { Position }
import ./account { joined }
import ./board { Plan, Race, Runner, standing_for }
import ./main { play }

// Publishes these runners' replies, and returns the election and Mel, who has answered it.
fn mel_among(runners: [Runner], own: [Position]) -> (Race, TestClient) {
  race = board.published(Plan {
    posts: runners[..1].filter_map(it => it.post),
    statements: board.no_offices.statements[..own.size],
    runners: runners.reversed(),
  })

  mel = joined("mel")
  for index, position in own { mel.send(race.answering(index, position)) }
  (race, mel)
}

fn open_matches(race: Race, member: TestClient) -> BrowserTab {
  member.open_tab("/elections/{race.id}/matches")
}

// Each card's place, name, count if it gives one, and percentage.
fn cards(tab: BrowserTab) -> List<Text> {
  parts = ".place, h2, h3, .against, .closeness strong"
  List.filled_by(tab.count(css(".match")), i => {
    tab.texts(css(".match:nth-child({i + 1}) :is({parts})")).join(" | ")
  })
}

fn highlighted(tab: BrowserTab) -> List<Text> { tab.texts(css(".closest :is(h2, h3)")) }

const zero = "Tie-break: against you 0 times"
const once = "Tie-break: against you 1 time"
const twice = "Tie-break: against you 2 times"

const council: List<Runner> = [
  standing_for(:council, :ana, [:agree, :agree, :disagree, :neutral]),
  standing_for(:council, :bia, [:strongly_agree, :disagree, :disagree, :neutral]),
  standing_for(:council, :caio, [:agree, :neutral, :disagree, :neutral]),
  standing_for(:council, :davi, [:strongly_agree, :agree, :disagree, :strongly_disagree]),
  standing_for(:council, :eva, [:neutral, :neutral, :neutral, :neutral]),
]

const mels: List<Position> = [:strongly_agree, :agree, :disagree, :neutral]

fn council_matches(runners: [Runner]) -> BrowserTab {
  (race, mel) = mel_among(runners, mels)
  open_matches(race, mel)
}

test "the count only breaks a tie, and equal counts still share a place" with scenarios, test_tabs {
  play(() => {
    tab = council_matches(council)
    expect cards(tab) == [
      "1 | ana | 93%",
      "2 | caio | {zero} | 87%",
      "2 | davi | {zero} | 87%",
      "4 | bia | {once} | 87%",
      "5 | eva | 75%",
    ]
    expect highlighted(tab) == ["ana", "caio", "davi"]
    expect tab.texts(css(".tie")) == ["Because of a tie, 3 candidates are highlighted for 2 seats."]
  })
}

test "a tie that's broken highlights no extra card" with scenarios, test_tabs {
  play(() => {
    tab = council_matches(council.filter(it => it.person != :davi))
    expect cards(tab)
      == ["1 | ana | 93%", "2 | caio | {zero} | 87%", "3 | bia | {once} | 87%", "4 | eva | 75%"]
    expect highlighted(tab) == ["ana", "caio"] and tab.count(css(".tie")) == 0
  })
}

test "nobody is against a member on what they left unanswered" with scenarios, test_tabs {
  play(() => {
    (race, mel) = mel_among(council, mels)
    mel.send(race.answering(1, none))
    expect cards(open_matches(race, mel)) == [
      "1 | bia | 100%",
      "2 | ana | 91%",
      "2 | caio | 91%",
      "4 | davi | 83%",
      "5 | eva | 75%",
    ]
  })
}

test "with no offices, a tie is broken too, and a double statement counts twice"
    with scenarios, test_tabs {
  play(() => {
    runners = [
      Runner { person: :ana, positions: [:disagree, :agree, :agree] },
      Runner { person: :bia, positions: [:agree, :disagree, :disagree] },
      Runner { person: :caio, positions: [:agree, :strongly_disagree, :strongly_agree] },
    ]

    (race, mel) = mel_among(runners, [:agree, :agree, :agree])
    mel.send(race.doubling(0))
    tab = open_matches(race, mel)
    expect cards(tab)
      == ["1 | caio | {once} | 75%", "2 | ana | {twice} | 75%", "2 | bia | {twice} | 75%"]
    expect highlighted(tab) == ["caio"]

    mel.send(race.doubling(0, is_double: false))
    tab.reload()
    expect cards(tab) == ["1 | ana | 83%", "2 | caio | {once} | 66%", "3 | bia | {twice} | 66%"]
  })
}

test "a candidate who skips doesn't get ahead of one who owns up" with scenarios, test_tabs {
  play(() => {
    runners = [
      Runner { person: :ana, positions: [:strongly_disagree, :agree] },
      Runner { person: :bia, positions: [none, :agree] },
      Runner { person: :caio, positions: [:strongly_agree, none] },
    ]

    (race, mel) = mel_among(runners, [:strongly_agree, :agree])

    // Caio's skip hides nothing: any reply of his would have been closer.
    expect cards(open_matches(race, mel))
      == ["1 | caio | {zero} | 50%", "2 | ana | {once} | 50%", "2 | bia | {once} | 50%"]
  })
}

test "the tie-break is explained, in both languages" with scenarios, test_tabs {
  play(() => {
    tab = council_matches(council)
    method = tab.texts(css(".method li")).join(" ")
    expect method.contains("At the same distance, whoever is against you fewer times comes first.")
    expect method.contains("when they skipped a statement that you strongly agree or strongly")

    tab.click("Account menu")
    tab.click("Português")
    expect tab.texts(css(".against"))
      == ["0 vezes", "0 vezes", "1 vez"].map(times => "Desempate: contra você {times}")
    translated = tab.texts(css(".method li")).join(" ")
    expect translated.contains("vem primeiro quem está contra você menos vezes.")
    expect translated.contains("quando ela pulou uma afirmação com que você concorda totalmente")
  })
}

test "on a laptop, the explanation fits the window while the list scrolls"
    with scenarios, test_tabs {
  play(() => {
    tab = council_matches(council)
    tab.resize(1280, 640)
    tab.click(css(".office-links a"))
    wait(1s)
    aside = tab.bounding_box(css("aside"))
    expect 0.0 <= aside.y and aside.y + aside.height <= 640.0
  })
}
