// A candidate replies to what they're asked, and a move sets the rest aside.
import calls { Edit, Seen }
import tasks
import test_tabs { becomes_true, css, wait }
import server/scenarios
import ../share/questionnaire { Reply }
import ./board { refusal, with_offices }
import ./main { play }
import ./replies { Question }

const not_asked = "That statement isn't for your office."

test "a candidate's questionnaire has their office, and just what they're asked"
    with scenarios, test_tabs {
  play(() => {
    race = board.opened(with_offices)
    tab = race.client(:ana).open_tab("/elections/{race.id}")
    expect tab.has_text(css(".prompt"), "You're standing for President.")
    expect tab.has_text(css(".prompt"), "with 3 statements left to answer")
    tab.click("Write your replies")
    expect tab.is_visible("You're standing for President.") and tab.is_visible("0 of 3 answered")
    expect tab.texts(css(".statement p")) == [board.dues, board.sponsors, board.travel]
    expect refusal(race.client(:ana), race.replying(3, :agree, "Not mine.")) == not_asked

    caios = race.client(:caio).open_tab("/elections/{race.id}/reply")
    expect caios.texts(css(".question :is(.ordinal, p)"))
      == ["1", board.dues, "2", board.sponsors, "4", board.minutes]
  })
}

test "progress goes by what each is asked, and the seal holds across offices"
    with scenarios, test_tabs {
  play(() => {
    race = board.answered(with_offices)
    expect race.sol.open_tab("/elections/{race.id}/desk").texts(css(".meter")) == [
      "3 of 3 answered", "2 of 3 answered", "3 of 3 answered", "3 of 3 answered", "3 of 3 answered",
    ]

    tab = race.client(:caio).open_tab("/elections/{race.id}")
    expect tab.has_text(css(".prompt"), "You've answered every statement.")
    tab.click("Statements")
    tab.click("Your candidacy")
    expect not tab.received_text().contains("ana's reason")
  })
}

test "a move sets a reply aside, where it can't be changed, until they're moved back"
    with scenarios, test_tabs {
  play(() => {
    race = board.answered(with_offices)
    (caio, desk) = (race.client(:caio), race.sol.open_tab("/elections/{race.id}/desk"))
    written = caio.send(Server.replies.mine(race.id)).questions
    row = css(".standing li", showing: "caio")
    race.sol.send(race.moving(:caio, :president))
    expect becomes_true(5s, () => desk.has_text(row, "2 of 3 answered"))

    change = Edit.of(written[2].reply, some(Reply { position: :disagree, explanation: "No." }))
    expect refusal(caio, Server.replies.write(race.id, race.statements[3].id, change)) == not_asked
    expect refusal(caio, Server.replies.withdraw(race.id, Seen.of(written[2]))) == not_asked

    tab = caio.open_tab("/elections/{race.id}")
    expect tab.has_text(css(".prompt"), "with 1 statement left to answer")
    tab.click("Write your replies")
    expect tab.is_visible("2 of 3 answered")
    expect tab.texts(css("article .statement p")) == [board.dues, board.sponsors, board.travel]
    tab.click("1 reply is set aside")
    expect tab.texts(css(".set-aside :is(.statement, .position, .prose)"))
      == [board.minutes, "Agree", "caio's reason 4"]

    race.sol.send(race.moving(:caio, :council))
    wait(5s)
    expect desk.has_text(row, "3 of 3 answered")
    expect caio.send(Server.replies.mine(race.id)).questions == written
    expect tab.count(css(".set-aside")) == 0
  })
}

test "a reply that races with a move is either set aside or refused" with scenarios {
  set_time_limit(2m)
  play(() => {
    race = board.opened(with_offices)
    caio = race.client(:caio)
    sent = [
      caio.new_call(race.replying(3, :agree, "Just in time.")),
      race.sol.new_call(race.moving(:caio, :president)),
    ]
    statuses = simulate(only: [], () => { tasks.map_index(2, i => sent[i].send().status()) })

    expect statuses[0] < 500 and statuses[1] == 200
    mine = caio.send(Server.replies.mine(race.id))
    expect mine.questions.all(it => it.reply is none)
    expect mine.set_aside.size == if statuses[0] == 200 { 1 } else { 0 }
  })
}
