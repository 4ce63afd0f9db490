// Signing out erases unsent typing, so it asks first.
import test_tabs { BrowserTab, css, wait }
import server/scenarios { checkpoint }
import ./account { mailed_code, sign_in_by_form }
import ./board
import ./forms { Form, Whence, leave, type_in }
import ./main { play }
import ./people

const question = "Sign out, and erase what you haven't sent?"

fn sign_out(tab: BrowserTab) {
  tab.click("Account menu")
  tab.click("Sign out")
}

test "signing out asks before it erases an explanation" with scenarios, test_tabs {
  play(() => {
    race = board.opened()
    (tab, field) =
      (race.client(:bia).open_tab("/elections/{race.id}/reply"), css("#statement-1 textarea"))
    tab.type(field, "Half a thought")
    tab.click("Questions for the Candidates")
    sign_out(tab)
    expect tab.is_visible(question)
    tab.click("Cancel")
    tab.click("Write your replies")
    expect tab.value(field) == "Half a thought"

    sign_out(tab)
    tab.click("Erase and sign out")
    sign_in_by_form(tab, "bia", "a-password")
    tab.click("Write your replies")
    expect tab.value(field) == "" and not tab.screen().contains("Half a thought")
    sign_out(tab)
    expect tab.is_visible("Sign in")
  })
}

test "signing out asks about any form's typing, from anywhere" with scenarios, test_tabs {
  set_time_limit(3m)
  (kind, whence) = (each(Form.all), each(Whence.all))
  play(() => {
    (person, first) = type_in(kind)
    address = first.address()
    tab = leave(kind, whence, person, first, "/account")
    sign_out(tab)
    expect tab.is_visible(question)

    tab.click("Cancel")
    tab.visit(address)
    expect tab.screen().contains("Half a thought")
  })
}

test "signing out doesn't ask about typing that's saved or canceled" with scenarios, test_tabs {
  (kind, is_saved) = (each(Form.all), each(true, false))
  if not is_saved and kind.opener == "" { return }  // It's always open, and has no Cancel.
  play(() => {
    (_, tab) = type_in(kind)
    tab.click(if is_saved { css(kind.save) } else { "Cancel" })
    sign_out(tab)
    expect tab.is_visible("Sign in")
  })
}

test "signing out doesn't ask about typing that's been deleted again" with scenarios, test_tabs {
  kind = each(Form.pitch, Form.new_statement)
  play(() => {
    (_, tab) = type_in(kind)
    wait(2s)
    tab.type(css(kind.field), "")
    sign_out(tab)
    expect tab.is_visible("Sign in")
  })
}

test "accepting an invitation asks before it signs out someone who has typing"
    with scenarios, test_tabs {
  play(() => {
    ((sol, tab), since) = (type_in(:new_statement), checkpoint())
    sol.send(Server.people.invite("davi", "davi@example.com", :member))
    tab.visit("/reset#{mailed_code("davi", since)}")
    tab.type("Password", "a-password")
    tab.click("Set password")
    tab.click("Sign in with it")
    expect tab.is_visible(question)
    tab.click("Erase and sign out")
    expect tab.is_visible("Sign in")
  })
}
