// The example in README.md, step by step. Change the two together.
import test_tabs { BrowserTab, css, open_blank_tab }
import server/scenarios
import ./account { join_by_form, sign_in_by_form, sign_out }
import ./board { dues, minutes, travel }
import ./main { play }

fn reply(tab: BrowserTab, name: Str, positions: [(Int, Str)]) {
  sign_in_by_form(tab, name, "a-password")
  tab.click("Write your replies")
  for (number, position) in positions {
    tab.click(css("#statement-{number} label", text: position))
    tab.type(css("#statement-{number} textarea"), "Because.")
    tab.click(css("#statement-{number} button", text: "Save reply"))
  }

  sign_out(tab)
}

test "the README's example gives the figures that it shows" with scenarios, test_tabs {
  play(() => {
    tab = open_blank_tab()
    tab.set_language("pt-BR")
    tab.visit("/?lang=en")
    for name in ["Ana", "Bia"] {
      join_by_form(tab, name)
      sign_out(tab)
    }

    sign_in_by_form(tab, "admin", "a-password")
    tab.click("New election")
    tab.type("Title", "Board 2027")
    tab.click("Create draft")
    for text in [dues, travel, minutes] {
      tab.type("New statement", text)
      tab.click("Add statement")
    }

    for name in ["Ana", "Bia"] {
      tab.type("Add a candidate", name)
      tab.press("enter")
    }

    tab.click("Open to candidates")
    tab.click("Open")
    sign_out(tab)

    reply(tab, "ana", [(1, "Agree"), (2, "Strongly disagree"), (3, "Agree")])
    reply(tab, "bia", [(1, "Disagree"), (3, "Strongly agree")])

    sign_in_by_form(tab, "admin", "a-password")
    for step in ["Go to the desk", "Publish the replies", "Publish"] { tab.click(step) }
    sign_out(tab)

    join_by_form(tab, "Mel")
    for step in ["Start answering", "Agree", "This matters double to me", "Next"] {
      tab.click(step)
    }

    for step in ["Neutral", "Next", "Strongly agree", "See your matches"] { tab.click(step) }
    expect tab.texts(css(".match :is(.place, h2, .closeness :is(small, strong), .statement p)"))
      == [
        "1", "Ana", "3 of 16 points apart", "81%", travel,
        "2", "Bia", "8 of 16 points apart", "50%", dues,
      ]
  })
}
