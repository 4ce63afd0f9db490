// Signing out erases unsent typing, so it asks first.
import test_tabs { BrowserTab, css }
import server/scenarios
import ./account { sign_in_by_form }
import ./board
import ./main { play }

const question = "Sign out, and erase what you haven't sent?"

fn sign_out(tab: BrowserTab) {
  tab.click("Account menu")
  tab.click("Sign out")
}

test "signing out asks before it erases an explanation" with scenarios, test_tabs {
  play(() => {
    race = board.opened()
    (tab, field) = (race.bia.open_tab("/elections/{race.id}/reply"), css("#statement-1 textarea"))
    tab.type(field, "Half a thought")
    tab.click("Questions for the Candidates")
    sign_out(tab)
    expect tab.is_visible(question)
    tab.click("Cancel")
    tab.click("Write your replies")
    expect tab.value(field) == "Half a thought"

    sign_out(tab)
    tab.click("Erase and sign out")
    sign_in_by_form(tab, "bia", "a-password")
    tab.click("Write your replies")
    expect tab.value(field) == "" and not tab.screen().contains("Half a thought")
    sign_out(tab)
    expect tab.is_visible("Sign in")
  })
}
