// The page's forms, for the scenes that try each of them. Give a new form a row here, and every
// such scene covers it.
import test_tabs { BrowserTab, css }
import server/scenarios { TestClient }
import ../share/office { Terms }
import ./board
import ./offices

// Every form that someone can type in once they've signed in, but for the one with passwords.
pub table Form  | opener: Str                | field: Str                              | save: Str {
  reply         | ""                         | "#statement-1 textarea"                 | "#statement-1 .primary"
  pitch         | ""                         | "form.card textarea"                    | "form.card footer button"
  new_election  | "New election"             | "dialog input[required]"                | "dialog .primary"
  details       | "Edit details"             | "dialog textarea"                       | "dialog .primary"
  new_statement | ""                         | "form.card textarea"                    | "form.card footer button"
  rewording     | "Edit “Dues should rise.”" | ".rewording textarea"                   | ".rewording .primary"
  new_office    | "Add an office"            | "dialog input:not([inputmode])"         | "dialog .primary"
  office        | "Edit the office “Chair”"  | ".office-editor input:not([inputmode])" | ".office-editor .primary"
  invitation    | "Invite someone"           | "dialog input:not([type=email])"        | "dialog .primary"
}

// Returns who has typed in the form, and their tab.
pub fn type_in(kind: Form) -> (TestClient, BrowserTab) {
  race = if kind is :reply | :pitch { board.opened() } else { board.drafted() }
  person = if kind is :reply | :pitch { race.client(:bia) } else { race.sol }
  if kind == :office {
    race.sol.send(Server.offices.add(race.id, Terms { name: "Chair" }))
  }

  tab = person.open_tab(match kind {
    :reply | :pitch => "/elections/{race.id}/reply"
    :new_election => "/"
    :details | :new_statement | :rewording | :new_office | :office => "/elections/{race.id}/desk"
    :invitation => "/people"
  })

  if kind.opener != "" { tab.click(kind.opener) }
  if kind == :reply { tab.click(css("#statement-1 .tone-agree input")) }
  if kind == :invitation { tab.type("Their email", "davi@example.com") }
  tab.type(css(kind.field), "Half a thought")
  (person, tab)
}

// Where on the device someone may be, some time after they typed in a form.
pub type Whence = same_screen | other_screen | other_tab | next_visit

// Takes the person there from the tab in which they typed, and returns the tab that they're then
// in. If that's a new one, it opens at `address`.
pub fn leave(
  kind: Form,
  whence: Whence,
  person: TestClient,
  tab: BrowserTab,
  address: Str,
) -> BrowserTab {
  if whence == :same_screen and kind.field.starts_with("dialog") { tab.press("escape") }
  if whence == :other_screen { tab.visit("/account") }
  if whence == :next_visit { tab.close() }
  if whence is :other_tab | :next_visit { person.open_tab(address) } else { tab }
}
