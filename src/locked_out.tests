// What the desk says of a candidate who can't sign in.
import test_tabs { BrowserTab, css, wait }
import server/scenarios { anonymous, checkpoint, move_clock }
import ../share/details { Stage }
import ./account { mailed_code }
import ./board { Race }
import ./candidates
import ./elections
import ./main { play }
import ./people { id_of }
import ./reset

// Invites Davi and makes him a candidate. Returns the code in his link.
fn add_davi(race: Race) -> Text {
  since = checkpoint()
  race.sol.send(Server.people.invite("davi", "davi@example.com", :member))
  code = mailed_code("davi", since)
  race.sol.send(Server.candidates.add(race.id, id_of(race.sol, "davi")))
  code
}

fn set_disabled(race: Race, name: Str, is_disabled: Bool) {
  race.sol.send(Server.people.set_disabled(id_of(race.sol, name), is_disabled))
}

// Each candidate's name, followed by any mark.
fn marks(tab: BrowserTab) -> List<Text> { tab.texts(css(".standing :is(strong, .badge)")) }

test "the desk and its question name those who can't sign in, until they can"
    with scenarios, test_tabs {
  play(() => {
    race = board.opened()
    code = add_davi(race)
    set_disabled(race, "caio", true)
    tab = race.sol.open_tab("/elections/{race.id}/desk")
    expect marks(tab)
      == ["ana", "bia", "caio", "Account disabled", "davi", "Invitation not accepted"]
    tab.click("Publish the replies")
    expect tab.has_text(css("dialog"), "caio can't sign in, because their account is disabled.")
    expect tab.has_text(
      css("dialog"),
      "davi can't sign in, because they haven't accepted their invitation.",
    )
    tab.click("Cancel")

    set_disabled(race, "caio", false)
    wait(2s)
    anonymous().send(Server.reset.set_password(code, "a-password"))
    wait(2s)
    expect marks(tab) == ["ana", "bia", "caio", "davi"]
    tab.click("Publish the replies")
    expect tab.is_visible("Publish the replies?") and not tab.screen().contains("can't sign in")
  })
}

type Invitation = accepted | waiting | expired

test "until publication, a candidate is marked just when they can't sign in"
    with scenarios, test_tabs {
  set_time_limit(2m)
  (stage, invitation) = (each(Stage.all), each(Invitation.all))
  is_disabled = each(false, true)
  play(() => {
    race = board.drafted()
    code = add_davi(race)
    if stage != :draft { race.open() }
    if invitation == :accepted {
      anonymous().send(Server.reset.set_password(code, "a-password"))
    }

    if invitation == :expired { move_clock(192h) }
    if is_disabled { set_disabled(race, "davi", true) }
    if stage == :published { race.publish() }

    signing_in = anonymous().post_call(Server.account.sign_in("davi@example.com", "a-password"))
    var expected: List<Text> = ["ana", "bia", "caio", "davi"]
    if signing_in.status() != 200 and stage != :published {
      expected.push(if is_disabled { "Account disabled" } else { "Invitation not accepted" })
    }

    expect marks(race.sol.open_tab("/elections/{race.id}/desk")) == expected
  })
}

test "nobody is published unwarned who was locked out behind the question"
    with scenarios, test_tabs {
  play(() => {
    race = board.opened()
    members_view = race.client(:ana).send(Server.elections.list())
    tab = race.sol.open_tab("/elections/{race.id}/desk")
    tab.click("Publish the replies")
    set_disabled(race, "caio", true)
    wait(3s)
    tab.click("Publish")
    expect tab.has_text(css("body"), "has changed since")
    expect race.client(:ana).send(Server.elections.list()) == members_view

    tab.click("Publish the replies")
    expect tab.has_text(css("dialog"), "caio can't sign in")
    tab.click("Publish")
    expect tab.is_visible("Replies published")
  })
}
