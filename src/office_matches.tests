// Matches in an election with offices. The figures were worked out by hand, from board.tests.
import calls { Edit }
import test_tabs { BrowserTab, css, wait }
import server/scenarios { TestClient }
import ../share/office { Terms }
import ../share/scale { Position }
import ./account { joined }
import ./board { Post, Race, with_offices }
import ./main { play }
import ./offices
import ./people { id_of }
import ./matches
import ./replies

fn mel_in(race: Race) -> TestClient {
  mel = joined("mel")
  positions: [Position] = [:strongly_agree, :agree, :disagree, :strongly_agree]
  for index, position in positions { mel.send(race.answering(index, position)) }
  mel
}

// Each list's heading and notes, and each card's place, name, marks and percentage.
fn lists(tab: BrowserTab) -> List<Text> {
  parts =
    "h2, h3, .nobody, .tie, .invitation, .place, .seated, .against, .skipped, .closeness strong"
  [1, 2, 3].map(n => tab.texts(css(".office:nth-of-type({n}) :is({parts})")).join(" | "))
}

const one_skip = "Skipped 1 statement that you answered"
const sole = "Closest for the seat"
const among = "Among the closest for the 2 seats"
const president = "President 1 seat | 1 | ana | {sole} | 91% | 2 | bia | {one_skip} | 33%"
const treasurer = "Treasurer 1 seat | Nobody is standing for this office."
const invitation = "Answer a statement for this office, and you'll see who comes closest to you."

test "a member answers each statement once, and gets a list for each office"
    with scenarios, test_tabs {
  play(() => {
    race = board.published(with_offices)
    tab = joined("mel").open_tab("/elections/{race.id}/answer")
    for (audience, position, next) in [
      ("For all offices", "Strongly agree", "Next"),
      ("For all offices", "Agree", "Next"),
      ("For President", "Disagree", "Next"),
      ("For Treasurer and Fiscal council", "Strongly agree", "See your matches"),
    ] {
      expect tab.texts(css(".audience")) == [audience]
      tab.click(position)
      tab.click(next)
    }

    expect lists(tab) == [
      president,
      treasurer,
      "Fiscal council 2 seats | 1 | davi | {among} | 100% | "
        + "2 | caio | {among} | Tie-break: against you 0 times | 83% | "
        + "3 | eva | Tie-break: against you 1 time | 83%",
    ]
    expect tab.texts(css(".closest h3")) == ["ana", "davi", "caio"]
    expect tab.texts(css(".office:nth-of-type(1) .disagreement :is(p:not(.muted), .position)")) == [
      board.travel, "Disagree", "Strongly disagree",
      board.travel, "Disagree", "No answer",
      board.dues, "Strongly agree", "Disagree",
    ]
    expect tab.is_visible("4 of 4 answered")
  })
}

test "a double mark changes only the offices that are asked its statement"
    with scenarios, test_tabs {
  play(() => {
    race = board.published(with_offices)
    mel = mel_in(race)
    before = mel.send(Server.matches.mine(race.id)).lists[0]
    mel.send(race.doubling(3))
    tab = mel.open_tab("/elections/{race.id}/matches")
    expect lists(tab)[2]
      == "Fiscal council 2 seats | 1 | davi | {among} | 100% | 2 | eva | {among} | 87% | "
        + "3 | caio | 81%"
    expect tab.texts(css(".closest h3")) == ["ana", "davi", "eva"]
    expect mel.send(Server.matches.mine(race.id)).lists[0] == before
  })
}

test "an office has no ranking until the member answers something that it's asked"
    with scenarios, test_tabs {
  play(() => {
    (race, noa) = (board.published(with_offices), joined("noa"))
    noa.send(race.doubling(3))
    tab = noa.open_tab("/elections/{race.id}/matches")
    council = "Fiscal council 2 seats | {invitation}"
    expect lists(tab) == ["President 1 seat | {invitation}", treasurer, council]

    noa.send(race.answering(2, :strongly_disagree))
    tab.reload()
    expect lists(tab) == [
      "President 1 seat | 1 | ana | {sole} | 100% | 2 | bia | {one_skip} | 0%",
      treasurer,
      council,
    ]
    tab.click("Start answering")
    expect tab.is_visible("Statement 1 of 4")
  })
}

test "what wasn't asked is no skip in a comparison, or under All replies"
    with scenarios, test_tabs {
  play(() => {
    race = board.published(with_offices)
    tab = mel_in(race).open_tab("/elections/{race.id}/statements")
    expect tab.texts(css(".silent")) == ["No answer from bia"]
    expect tab.count(css("#statement-3 .silent")) == 1
    expect tab.texts(css("#statement-4 .camp ul")) == ["", "", "", "caio", "You davi eva"]
    expect tab.texts(css("#statement-3 .audience")) == ["For President"]

    tab.visit("/elections/{race.id}/candidates/{id_of(race.sol, "ana")}")
    expect tab.texts(css(".statement p")) == [board.dues, board.sponsors, board.travel]
    expect tab.texts(css(".candidate :is(.standing-for, .closeness strong)"))
      == ["President", "91%"]
    tab.visit("/elections/{race.id}/candidates/{id_of(race.sol, "caio")}")
    expect tab.texts(css(".ordinal")) == ["1", "2", "4"]
    expect tab.texts(css(".closeness strong")) == ["83%"]
  })
}

test "a candidate who was moved is matched for their new office, and the rest stays unread"
    with scenarios, test_tabs {
  play(() => {
    race = board.answered(with_offices)
    race.sol.send(race.moving(:caio, :president))
    race.publish()
    (mel, caio) = (mel_in(race), id_of(race.sol, "caio"))
    expect lists(mel.open_tab("/elections/{race.id}/matches")) == [
      "President 1 seat | 1 | ana | {sole} | 91% | 2 | caio | {one_skip} | 58% | "
        + "3 | bia | {one_skip} | 33%",
      treasurer,
      "Fiscal council 2 seats | 1 | davi | {among} | 100% | 2 | eva | {among} | 83%",
    ]

    for reader in [mel, race.client(:ana), race.sol, account.signed_in("admin")] {
      reader.send(race.answering(3, :strongly_disagree))
      tab = reader.open_tab("/")
      for screen in [
        "",
        "/answer",
        "/matches",
        "/statements",
        "/candidates/{caio}",
        "/reply",
        "/desk",
      ] {
        tab.visit("/elections/{race.id}{screen}")
      }

      expect tab.received_text().contains("caio's reason 2")
      expect not tab.received_text().contains("caio's reason 4")
    }

    own = race.client(:caio).send(Server.replies.mine(race.id)).set_aside
    expect own.map(it => it.reply?.explanation) == [some("caio's reason 4")]
  })
}

test "on a phone, any office is a tap away from any other" with scenarios, test_tabs {
  screen = each("/matches", "", "/desk")
  play(() => {
    race = board.published(with_offices)
    for index in 0..4 { race.sol.send(race.answering(index, :disagree)) }
    tab = race.sol.open_tab("/elections/{race.id}{screen}")
    tab.resize(390, 600)
    for post in [Post.council, Post.president, Post.treasurer] {
      tab.click(css(".office-links a", text: post.terms.name))
      wait(1s)
      links = tab.bounding_box(css(".office-links"))
      heading = tab.bounding_box(css("#office-{race.office_id(post)} .office-title"))
      expect 0.0 <= links.y and links.y + links.height <= heading.y < 500.0
    }
  })
}

test "the longest names of offices don't widen a phone's page" with scenarios, test_tabs {
  play(() => {
    race = board.drafted(with_offices)
    for i, office in race.offices {
      change = Edit.of(office.terms, Terms { name: "{"W".repeat(59)}{i}", seats: 20 })
      _ = race.sol.send(Server.offices.update(race.id, office.id, change))
    }

    (ana, tab) = (race.client(:ana).open_tab("/"), race.sol.open_tab("/elections/{race.id}/desk"))
    for it in [ana, tab] { it.resize(360, 700) }
    expect not tab.overflows_horizontally(css("html"))
    tab.click("Choose an office for ana (ana@example.com)")
    expect not tab.overflows_horizontally(css("dialog"))

    race.open()
    for screen in ["", "/reply"] {
      ana.visit("/elections/{race.id}{screen}")
      expect not ana.overflows_horizontally(css("html"))
    }

    race.publish()
    race.client(:ana).send(race.answering(0, :agree))
    for screen in [
      "/answer?number=4",
      "/matches",
      "/statements",
      "/candidates/{id_of(race.sol, "ana")}",
    ] {
      ana.visit("/elections/{race.id}{screen}")
      expect not ana.overflows_horizontally(css("html"))
    }
  })
}

test "a member can read the lists in Portuguese" with scenarios, test_tabs {
  play(() => {
    (race, noa) = (board.published(with_offices), joined("noa"))
    noa.send(race.answering(1, :neutral))  // This ties everyone for Fiscal council.
    tab = noa.open_tab("/elections/{race.id}/matches?lang=pt")
    expect lists(tab)[1] == "Treasurer 1 vaga | Ninguém concorre a este cargo."
    expect tab.is_visible("Por causa de um empate, há 3 candidaturas em destaque para 2 vagas.")
    expect tab.is_visible("Maior afinidade para a vaga")
    expect tab.count(css(".seated", text: "Entre as maiores afinidades para as 2 vagas")) == 3
  })
}
