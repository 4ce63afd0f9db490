import tasks
import test_tabs { BrowserTab, css, wait }
import server/scenarios { TestClient, stored_rows }
import ./account { joined }
import ./board { refusal }
import ./main { play }

// Gives each answer as a word such as "agree", "agree*" if it counts double, or "-".
fn saved_answers(member: TestClient, id: Str) -> List<Text> {
  member.send(Server.answers.mine(id)).map(it => {
    "{it.answer.position?.name else "-"}{if it.answer.is_double { "*" } else { "" }}"
  })
}

test "a member answers, skips, marks one double, and comes back later" with scenarios, test_tabs {
  play(() => {
    (race, mel) = (board.published(), joined("mel"))
    tab = mel.open_tab("/elections/{race.id}/answer")
    expect tab.is_visible(board.dues) and tab.is_disabled("Back")
    tab.click("Agree")
    tab.click("This matters double to me")
    tab.click("Next")
    expect tab.is_visible(board.sponsors) and not tab.is_checked("Agree")
    tab.click("Skip")
    tab.click("Strongly disagree")
    expect saved_answers(mel, race.id) == ["agree*", "-", "strongly_disagree", "-"]

    later = mel.open_tab("/elections/{race.id}/answer")
    expect later.is_visible("Statement 2 of 4") and later.is_visible("2 of 4 answered")
    later.click("Statement 1: Agree, counts double")
    expect later.is_checked("Agree") and later.is_checked("This matters double to me")
    later.click("Clear answer")
    expect later.is_visible("1 of 4 answered") and not later.is_checked("Agree")
  })
}

test "a member answers from the keyboard, and then erases it all" with scenarios, test_tabs {
  play(() => {
    (race, mel) = (board.published(), joined("mel"))
    race.client(:ana).send(race.answering(0, :agree))
    tab = mel.open_tab("/elections/{race.id}/answer?number=99")
    for key in ["5", "d", "n", "b", "2"] { tab.press(key) }
    expect saved_answers(mel, race.id) == ["-", "-", "disagree", "strongly_agree*"]

    tab.click("Erase my answers")
    tab.click("Erase")
    expect tab.is_visible("0 of 4 answered") and tab.is_visible("Statement 1 of 4")
    expect stored_rows("sheets").size == 1
    expect saved_answers(race.client(:ana), race.id) == ["agree", "-", "-", "-"]
  })
}

test "the keys work after the link to the answers, but not behind a question"
    with scenarios, test_tabs {
  section = each("", "/matches")
  play(() => {
    (race, mel) = (board.published(), joined("mel"))
    tab = mel.open_tab("/elections/{race.id}" + section)
    tab.click("Your answers")
    for key in ["4", "d", "n", "2"] { tab.press(key) }
    expect saved_answers(mel, race.id) == ["agree*", "disagree", "-", "-"]

    tab.click("Erase my answers")
    tab.press("1")
    expect saved_answers(mel, race.id) == ["agree*", "disagree", "-", "-"]
  })
}

// Each of these leaves the focus somewhere else.
type Move = answers_link | matches_link | back | reload | language | menu | heading | brand

fn make(tab: BrowserTab, move: Move) {
  account_menu = css("header [aria-haspopup]")
  match move {
    :answers_link => tab.click(css(".masthead [href$=answer]"))
    :matches_link => tab.click(css(".masthead [href$=matches]"))
    :back => {
      tab.click(css(".masthead [href$=statements]"))
      tab.back()
    }
    :reload => tab.reload()
    :language => {
      tab.click(account_menu)
      tab.click(css("[role=menuitem][lang]"))
    }
    :menu => {
      tab.click(account_menu)
      tab.press("d")
      tab.press("escape")
    }
    :heading => tab.click(css("h1"))
    :brand => tab.focus(css(".brand"))
  }
}

test "a key acts once wherever the focus is, but not on another screen or in a menu"
    with scenarios, test_tabs {
  set_time_limit(3m)
  (section, first) = (each("answer", "matches"), each(Move.all))
  play(() => {
    (race, mel) = (board.published(), joined("mel"))
    tab = mel.open_tab("/elections/{race.id}/{section}")
    var is_double = false
    for move in [first, :answers_link, first] {
      make(tab, move)
      tab.press("d")
      if tab.address().contains("/answer") { is_double = not is_double }
      expect saved_answers(mel, race.id) == [if is_double { "-*" } else { "-" }, "-", "-", "-"]
    }
  })
}

test "an answer shows at once on a slow line, and goes back if it's lost"
    with scenarios, test_tabs {
  play(() => {
    (race, mel) = (board.published(), joined("mel"))
    tab = mel.open_tab("/elections/{race.id}/answer")
    tab.set_network(:late_request(5s))
    tab.click("Agree")
    expect tab.is_visible("1 of 4 answered")
    wait(30s)
    tab.set_network(:offline)
    tab.click("Disagree")
    wait(2m)
    expect tab.is_checked("Agree") and saved_answers(mel, race.id) == ["agree", "-", "-", "-"]
  })
}

test "members answer only its own statements, once an election is published" with scenarios {
  play(() => {
    (race, mel) = (board.opened(), joined("mel"))
    too_early = "The candidates' replies haven't been published yet."
    expect refusal(mel, race.answering(0, :agree)) == too_early
    expect refusal(mel, race.doubling(0)) == too_early
    expect refusal(mel, Server.answers.mine(race.id)) == too_early
    race.publish()
    expect refusal(mel, Server.answers.set_position("other", race.id, :agree))
      == "That statement isn't in this election."
  })
}

test "members who answer at once, from several devices, each keep all their own" with scenarios {
  set_time_limit(2m)
  play(() => {
    race = board.published()
    members = [race.client(:ana), race.client(:bia)]
    simulate(only: [], () => {
      _ = tasks.map_index(4, i => members[i % 2].post_call(race.answering(i / 2, Position.all[i])))
    })

    saved = members.map(it => it.send(Server.answers.mine(race.id)).map(q => q.answer.position))
    expect saved[0] == [some(:strongly_disagree), some(:neutral), none, none]
    expect saved[1] == [some(:disagree), some(:agree), none, none]
  })
}
