// Data from before there were offices. Commit c517a84 saved test/before_offices in a scene, which
// ran `board.published`, had Mel answer as in matches.tests, and then copied the statements to the
// draft "Council 2027", in which Ana is standing.
import test_tabs { css }
import server/scenarios { move_clock }
import ./account { signed_in }
import ./elections
import ./main { play_on }

const first_journal: [u8] = embed "../test/before_offices/state.0"
const second_journal: [u8] = embed "../test/before_offices/state.1"

// Starts the server on that data, and gives the scene the id of the election with this title.
fn play_before_offices(title: Str, scene: fn(Text)) {
  files: [(Str, [u8])] = [("data/state.0", first_journal), ("data/state.1", second_journal)]

  play_on(files, () => {
    // Every scene uses the same idempotency keys, so the saved ones have to expire first.
    move_clock(48h)
    saved = signed_in("sol").send(Server.elections.list())
    scene((saved.first_where(it => it.details.title == title) else panic("it wasn't saved")).id)
  })
}

test "an election that was published before offices still gives one plain list"
    with scenarios, test_tabs {
  play_before_offices("Board 2027", id => {
    tab = signed_in("mel").open_tab("/elections/{id}/matches")
    expect tab.texts(css("main h2")) == ["caio", "bia", "ana"]
    expect tab.texts(css(".match :is(.place, .closeness strong)"))
      == ["1", "62%", "2", "50%", "3", "37%"]
    expect tab.texts(css(".closest h2")) == ["caio"]
    expect not tab.screen().contains("office") and not tab.screen().contains("seat")
  })
}

test "a draft that was saved before offices can be given some" with scenarios, test_tabs {
  play_before_offices("Council 2027", id => {
    tab = signed_in("sol").open_tab("/elections/{id}/desk")
    tab.click("Add an office")
    tab.type("Name", "President")
    tab.click("Add office")
    tab.click("Open to candidates")
    tab.click("Open")
    expect tab.is_visible("Choose an office for ana first.")

    tab.click("Choose an office for ana (ana@example.com)")
    tab.click(css("dialog button", text: "President 1 seat"))
    tab.click("Open to candidates")
    tab.click("Open")
    expect tab.is_visible("Candidates are replying")
    expect tab.texts(css(".office :is(h3, strong, .meter)"))
      == ["President 1 seat", "ana", "0 of 4 answered"]
  })
}
