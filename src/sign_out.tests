// Signing out erases unsent typing, so it asks first.
import test_tabs { BrowserTab, css, wait }
import server/scenarios { TestClient, checkpoint }
import ../share/office { Terms }
import ./account { mailed_code, sign_in_by_form }
import ./board
import ./main { play }
import ./offices
import ./people

const question = "Sign out, and erase what you haven't sent?"

fn sign_out(tab: BrowserTab) {
  tab.click("Account menu")
  tab.click("Sign out")
}

test "signing out asks before it erases an explanation" with scenarios, test_tabs {
  play(() => {
    race = board.opened()
    (tab, field) =
      (race.client(:bia).open_tab("/elections/{race.id}/reply"), css("#statement-1 textarea"))
    tab.type(field, "Half a thought")
    tab.click("Questions for the Candidates")
    sign_out(tab)
    expect tab.is_visible(question)
    tab.click("Cancel")
    tab.click("Write your replies")
    expect tab.value(field) == "Half a thought"

    sign_out(tab)
    tab.click("Erase and sign out")
    sign_in_by_form(tab, "bia", "a-password")
    tab.click("Write your replies")
    expect tab.value(field) == "" and not tab.screen().contains("Half a thought")
    sign_out(tab)
    expect tab.is_visible("Sign in")
  })
}

// Every form that someone can type in once they've signed in, but for the one with passwords.
pub table Form  | opener: Str                | field: Str                              | save: Str {
  reply         | ""                         | "#statement-1 textarea"                 | "#statement-1 .primary"
  pitch         | ""                         | "form.card textarea"                    | "form.card footer button"
  new_election  | "New election"             | "dialog input[required]"                | "dialog .primary"
  details       | "Edit details"             | "dialog textarea"                       | "dialog .primary"
  new_statement | ""                         | "form.card textarea"                    | "form.card footer button"
  rewording     | "Edit “Dues should rise.”" | ".rewording textarea"                   | ".rewording .primary"
  new_office    | "Add an office"            | "dialog input:not([inputmode])"         | "dialog .primary"
  office        | "Edit the office “Chair”"  | ".office-editor input:not([inputmode])" | ".office-editor .primary"
  invitation    | "Invite someone"           | "dialog input:not([type=email])"        | "dialog .primary"
}

// Returns who has typed in the form, and their tab.
pub fn type_in(kind: Form) -> (TestClient, BrowserTab) {
  race = if kind is :reply | :pitch { board.opened() } else { board.drafted() }
  person = if kind is :reply | :pitch { race.client(:bia) } else { race.sol }
  if kind == :office {
    race.sol.send(Server.offices.add(race.id, Terms { name: "Chair" }))
  }

  tab = person.open_tab(match kind {
    :reply | :pitch => "/elections/{race.id}/reply"
    :new_election => "/"
    :details | :new_statement | :rewording | :new_office | :office => "/elections/{race.id}/desk"
    :invitation => "/people"
  })

  if kind.opener != "" { tab.click(kind.opener) }
  if kind == :reply { tab.click(css("#statement-1 .tone-agree input")) }
  if kind == :invitation { tab.type("Their email", "davi@example.com") }
  tab.type(css(kind.field), "Half a thought")
  (person, tab)
}

pub type Whence = same_screen | other_screen | other_tab | next_visit

test "signing out asks about any form's typing, from anywhere" with scenarios, test_tabs {
  set_time_limit(3m)
  (kind, whence) = (Form.all[each(0..9)], Whence.all[each(0..4)])
  play(() => {
    (person, first) = type_in(kind)
    address = first.address()
    if whence == :same_screen and kind.field.starts_with("dialog") { first.press("escape") }
    if whence == :other_screen { first.visit("/account") }
    if whence == :next_visit { first.close() }
    tab = if whence is :other_tab | :next_visit { person.open_tab("/account") } else { first }
    sign_out(tab)
    expect tab.is_visible(question)

    tab.click("Cancel")
    tab.visit(address)
    expect tab.screen().contains("Half a thought")
  })
}

test "signing out doesn't ask about typing that's saved or canceled" with scenarios, test_tabs {
  (kind, is_saved) = (Form.all[each(0..9)], each(true, false))
  if not is_saved and kind.opener == "" { return }  // It's always open, and has no Cancel.
  play(() => {
    (_, tab) = type_in(kind)
    tab.click(if is_saved { css(kind.save) } else { "Cancel" })
    sign_out(tab)
    expect tab.is_visible("Sign in")
  })
}

test "signing out doesn't ask about typing that's been deleted again" with scenarios, test_tabs {
  kind = each(Form.pitch, Form.new_statement)
  play(() => {
    (_, tab) = type_in(kind)
    wait(2s)
    tab.type(css(kind.field), "")
    sign_out(tab)
    expect tab.is_visible("Sign in")
  })
}

test "accepting an invitation asks before it signs out someone who has typing"
    with scenarios, test_tabs {
  play(() => {
    ((sol, tab), since) = (type_in(:new_statement), checkpoint())
    sol.send(Server.people.invite("davi", "davi@example.com", :member))
    tab.visit("/reset#{mailed_code("davi", since)}")
    tab.type("Password", "a-password")
    tab.click("Set password")
    tab.click("Sign in with it")
    expect tab.is_visible(question)
    tab.click("Erase and sign out")
    expect tab.is_visible("Sign in")
  })
}
