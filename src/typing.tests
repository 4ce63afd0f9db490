// What becomes of typing that hasn't been sent. forms.tests lists the forms.
import test_tabs { BrowserTab, css, wait }
import server/scenarios { checkpoint }
import ./account { mailed_code, sign_in_by_form, sign_out, signed_in }
import ./board { Race, creating, seen_candidate, seen_desk, with_offices }
import ./candidates
import ./desk
import ./elections
import ./forms { Form, Whence, leave, type_in }
import ./main { play }
import ./people
import ./replies

// ## In any form

// Finds a selector for each field in an element, so that a field that's added later is tried too.
fn fields_in(tab: BrowserTab, element: Str) -> List<Text> {
  field = ":is(input, textarea, select)"
  if tab.count(css("{element}{field}")) > 0 { return [Text(element)] }
  if tab.count(css("{element} {field}")) == 0 { return [] }
  var found = List<Text>()
  for child in 1..=tab.count(css("{element} > *")) {
    found.append(fields_in(tab, "{element} > :nth-child({child})"))
  }

  found
}

fn fill(tab: BrowserTab, field: Str) {
  match tab.attribute(css(field), "type") else "" {
    "checkbox" | "radio" => tab.click(css(field))
    "date" => tab.type(css(field), "2027-03-10")
    else => tab.type(css(field), tab.texts(css("{field} option")).last() else "7")
  }
}

fn entries(tab: BrowserTab, fields: [Text]) -> List<(Text, Int)> {
  fields.map(field => (tab.value(css(field)), tab.count(css("{field}:checked"))))
}

test "every field of every form is back after a reload" with scenarios, test_tabs {
  set_time_limit(2m)
  kind = each(Form.all)
  play(() => {
    (_, tab) = type_in(kind)
    fields = fields_in(tab, "form:focus-within")
    expect fields.size == tab.count(css("form:focus-within :is(input, textarea, select)")) > 0
    for field in fields { fill(tab, field) }
    before = entries(tab, fields)
    tab.reload()
    if kind.opener != "" { tab.click(kind.opener) }
    tab.focus(css(kind.field))
    expect entries(tab, fields) == before
  })
}

// ## A candidate's

test "a candidate's unsent explanation outlasts a reload" with scenarios, test_tabs {
  play(() => {
    race = board.opened()
    tab = race.client(:ana).open_tab("/elections/{race.id}/reply")
    tab.type(css("#statement-3 textarea"), "Half a thought")
    wait(2s)
    tab.reload()
    expect tab.value(css("#statement-3 textarea")) == "Half a thought"
  })
}

test "a candidate can read their unsent explanation after the election is deleted"
    with scenarios, test_tabs {
  play(() => {
    race = board.opened()
    tab = race.client(:ana).open_tab("/elections/{race.id}/reply")
    tab.type(css("#statement-1 textarea"), "Half a thought")
    wait(2s)
    tab.close()
    race.sol.send(Server.desk.delete(race.id, seen_desk(race.sol, race.id)))
    expect race.client(:ana).open_tab("/elections/{race.id}/reply").is_visible("Half a thought")
  })
}

type Ending = published | deleted | removed

test "a candidate can read what they hadn't sent, however their turn ends"
    with scenarios, test_tabs {
  field = each("#statement-1 textarea", "#statement-2 textarea", "form.card textarea")
  ending = each(Ending.all)
  is_away = each(false, true)
  play(() => {
    race = board.opened()
    _ = race.client(:ana).send(race.replying(0, :agree, "An earlier thought"))
    tab = race.client(:ana).open_tab("/elections/{race.id}/reply")
    tab.click("Change")
    tab.type(css(field), "Half a thought")
    wait(2s)
    if is_away { tab.close() }
    match ending {
      :published => race.publish()
      :deleted => race.sol.send(Server.desk.delete(race.id, seen_desk(race.sol, race.id)))
      :removed =>
        race.sol.send(Server.candidates.remove(race.id, seen_candidate(race.sol, race.id, "ana")))
    }

    wait(2s)
    later = if is_away {
      race.client(:ana).open_tab("/elections/{race.id}/reply")
    } else {
      copy tab
    }

    expect later.screen().contains("Half a thought")
  })
}

test "a candidate who is moved can read what they hadn't sent, and go on if they're moved back"
    with scenarios, test_tabs {
  (is_away, has_replied) = (each(false, true), each(false, true))
  play(() => {
    race = board.opened(with_offices)
    (caio, address) = (race.client(:caio), "/elections/{race.id}/reply")
    if has_replied {
      _ = caio.send(race.replying(3, :agree, "An earlier thought"))
    }

    tab = caio.open_tab(address)
    if has_replied { tab.click("Change") }
    tab.type(css("#statement-4 textarea"), "Half a thought")
    tab.type(css("#statement-1 textarea"), "Still asked")
    wait(2s)
    if is_away { tab.close() }
    race.sol.send(race.moving(:caio, :president))
    wait(5s)
    later = if is_away { caio.open_tab(address) } else { copy tab }
    expect later.count(css("#statement-4")) == 0 and later.screen().contains("Half a thought")
    expect later.value(css("#statement-1 textarea")) == "Still asked"
    expect later.value(css("#statement-3 textarea")) == ""

    race.sol.send(race.moving(:caio, :council))
    wait(5s)
    if has_replied { later.click("Change") }
    expect later.value(css("#statement-4 textarea")) == "Half a thought"
  })
}

// ## A secretary's

test "an election's introduction outlasts a slip of the Escape key" with scenarios, test_tabs {
  play(() => {
    race = board.drafted()
    tab = race.sol.open_tab("/elections/{race.id}/desk")
    tab.click("Edit details")
    tab.type("Introduction", "Half a thought")
    tab.press("escape")
    tab.click("Edit details")
    expect tab.value("Introduction") == "Half a thought"
  })
}

type Closing = escape | reload | cancel

fn close(tab: BrowserTab, closing: Closing) {
  match closing {
    :escape => tab.press("escape")
    :reload => tab.reload()
    :cancel => tab.click("Cancel")
  }
}

test "only Cancel throws away what a secretary has typed in a dialog" with scenarios, test_tabs {
  opener = each("New election", "Edit details")
  closing = each(Closing.all)
  play(() => {
    race = board.drafted()
    tab = race.sol.open_tab(
      if opener == "New election" { "/" } else { "/elections/{race.id}/desk" }
    )
    tab.click(opener)
    tab.type("Introduction", "Half a thought")
    wait(2s)
    close(tab, closing)
    tab.click(opener)
    expect tab.value("Introduction") == if closing == :cancel { "" } else { "Half a thought" }
  })
}

test "an election's details aren't offered again once they're saved" with scenarios, test_tabs {
  play(() => {
    tab = signed_in("admin").open_tab("/")
    tab.click("New election")
    tab.type("Title", "Board")
    tab.click("Create draft")
    tab.click("Edit details")
    tab.type("Title", "Council")
    tab.click("Save")
    expect not tab.screen().contains("hasn't been saved")
    tab.visit("/")
    tab.click("New election")
    expect tab.value("Title") == "" and not tab.screen().contains("hasn't been saved")
  })
}

// ## A new election that copies another

const source = "Copy the statements of"

// Returns Sol's tab, in which "Board 2028" is filled in as a copy of the race, and isn't sent yet.
fn begin_copy(race: Race) -> BrowserTab {
  tab = race.sol.open_tab("/")
  tab.click("New election")
  tab.type("Title", "Board 2028")
  tab.type(source, "Board 2027")
  tab
}

// Gives each election's title and number of statements, newest first.
fn listed(race: Race) -> List<Text> {
  race.sol.send(Server.elections.list()).map(it => "{it.details.title}: {it.statement_count}")
}

test "an unsent election keeps which one it copies, just as it keeps its title"
    with scenarios, test_tabs {
  closing = each(Closing.all)
  play(() => {
    race = board.drafted()
    tab = begin_copy(race)
    close(tab, closing)
    tab.click("New election")
    if closing == :cancel {
      expect tab.value("Title") == "" and tab.value(source) == ""
    } else {
      expect tab.value("Title") == "Board 2028" and tab.value(source) == race.id
      tab.click("Create draft")
      expect listed(race) == ["Board 2028: 4", "Board 2027: 4"]
    }
  })
}

test "no draft is made while the chosen election can't be copied" with scenarios, test_tabs {
  is_form_open = each(false, true)
  play(() => {
    race = board.drafted()
    tab = begin_copy(race)
    if not is_form_open { tab.press("escape") }
    race.sol.send(Server.desk.delete(race.id, seen_desk(race.sol, race.id)))
    wait(2s)
    if not is_form_open { tab.click("New election") }
    told = "The election that you chose can't be copied any more. Choose another, or none."
    expect tab.is_visible(told) and tab.value("Title") == "Board 2028"
    tab.click("Create draft")
    expect listed(race) == []

    tab.type(source, "No other election")
    expect not tab.is_visible(told)
    tab.click("Create draft")
    expect listed(race) == ["Board 2028: 0"]
  })
}

test "a new election is made once, if its reply is lost and the page is reloaded"
    with scenarios, test_tabs {
  play(() => {
    race = board.drafted()
    tab = begin_copy(race)
    tab.set_network(:lost_reply(1))
    tab.click("Create draft")
    tab.reload()
    wait(1m)
    expect tab.is_visible("The form that you sent before this page loaded was saved.")
    tab.click("New election")
    expect tab.value("Title") == "" and listed(race) == ["Board 2028: 4", "Board 2027: 4"]
  })
}

// What commit dc67800 kept on the device, once "Board 2028" was typed as a new election's title.
const earlier_draft = `{"id":"1f8ad7fb","place":"/#new election","path":"/","key":"1[]","presets":[],"changes":[[["title"],"{\"kind\":\"text\",\"isOptional\":false,\"names\":[],\"parts\":[],\"rowKey\":null,\"hasPassword\":false}",[0,"","",null,false,[]],[0,"Board 2028","Board 2028",null,false,[]]]],"fields":{"title":[{"label":"Title","text":"Board 2028"}]},"changedAt":1803891600710}`

test "an unsent election from an earlier release goes back in its form" with scenarios, test_tabs {
  play(() => {
    tab = signed_in("admin").open_tab("/")
    tab.store(:unsent, "stet-draft/1f8ad7fb", earlier_draft)
    tab.reload()
    tab.click("New election")
    expect tab.value("Title") == "Board 2028"
  })
}

// The same from commit ca347b3, with an election to copy. SOURCE stands for its id.
const earlier_copy = `{"id":"1f8ad7fb","place":"/#new election","path":"/","key":"1[]","presets":[],"changes":[[["title"],"{\"kind\":\"text\",\"isOptional\":false,\"names\":[],\"parts\":[],\"rowKey\":null,\"hasPassword\":false}",[0,"","",null,false,[]],[0,"Board 2028","Board 2028",null,false,[]]],[["copy_from"],"{\"kind\":\"text\",\"isOptional\":true,\"names\":[],\"parts\":[],\"rowKey\":null,\"hasPassword\":false}",[5,"","",null,false,[]],[1,"SOURCE","SOURCE",null,false,[]]]],"fields":{"title":[{"label":"Title","text":"Board 2028"}],"copy_from":[{"label":"Copy the statements of","text":"Board 2027"}]},"changedAt":1803891600710}`

test "an unsent copy from an earlier release still copies" with scenarios, test_tabs {
  play(() => {
    race = board.drafted()
    tab = race.sol.open_tab("/")
    tab.store(:unsent, "stet-draft/1f8ad7fb", earlier_copy.replace("SOURCE", race.id))
    tab.reload()
    tab.click("New election")
    tab.click("Create draft")
    expect listed(race) == ["Board 2028: 4", "Board 2027: 4"]
  })
}

// ## Signing out
// That erases the typing, so it asks first.

const sign_out_question = "Sign out, and erase what you haven't sent?"

test "signing out asks before it erases an explanation" with scenarios, test_tabs {
  play(() => {
    race = board.opened()
    (tab, field) =
      (race.client(:bia).open_tab("/elections/{race.id}/reply"), css("#statement-1 textarea"))
    tab.type(field, "Half a thought")
    tab.click("Questions for the Candidates")
    sign_out(tab)
    expect tab.is_visible(sign_out_question)
    tab.click("Cancel")
    tab.click("Write your replies")
    expect tab.value(field) == "Half a thought"

    sign_out(tab)
    tab.click("Erase and sign out")
    sign_in_by_form(tab, "bia", "a-password")
    tab.click("Write your replies")
    expect tab.value(field) == "" and not tab.screen().contains("Half a thought")
    sign_out(tab)
    expect tab.is_visible("Sign in")
  })
}

test "signing out asks about any form's typing, from anywhere" with scenarios, test_tabs {
  set_time_limit(3m)
  (kind, whence) = (each(Form.all), each(Whence.all))
  play(() => {
    (person, first) = type_in(kind)
    address = first.address()
    tab = leave(kind, whence, person, first, "/account")
    sign_out(tab)
    expect tab.is_visible(sign_out_question)

    tab.click("Cancel")
    tab.visit(address)
    expect tab.screen().contains("Half a thought")
  })
}

test "signing out doesn't ask about typing that's saved or canceled" with scenarios, test_tabs {
  (kind, is_saved) = (each(Form.all), each(true, false))
  if not is_saved and kind.opener == "" { return }  // It's always open, and has no Cancel.
  play(() => {
    (_, tab) = type_in(kind)
    tab.click(if is_saved { css(kind.save) } else { "Cancel" })
    sign_out(tab)
    expect tab.is_visible("Sign in")
  })
}

test "signing out doesn't ask about typing that's been deleted again" with scenarios, test_tabs {
  kind = each(Form.pitch, Form.new_statement)
  play(() => {
    (_, tab) = type_in(kind)
    wait(2s)
    tab.type(css(kind.field), "")
    sign_out(tab)
    expect tab.is_visible("Sign in")
  })
}

test "accepting an invitation asks before it signs out someone who has typing"
    with scenarios, test_tabs {
  play(() => {
    ((sol, tab), since) = (type_in(:new_statement), checkpoint())
    sol.send(Server.people.invite("davi", "davi@example.com", :member))
    tab.visit("/reset#{mailed_code("davi", since)}")
    tab.type("Password", "a-password")
    tab.click("Set password")
    tab.click("Sign in with it")
    expect tab.is_visible(sign_out_question)
    tab.click("Erase and sign out")
    expect tab.is_visible("Sign in")
  })
}

// ## Opening an election
// That fixes its statements and offices for good, so it warns of any that are typed but unsaved.

const open_question = "Open this election to the candidates?"
const warning = "What you typed for a statement or an office is unsaved, and will be left out."

// Presses "Open to candidates", and says whether its question begins with the warning.
fn is_warned(tab: BrowserTab) -> Bool {
  tab.click("Open to candidates")
  has_warning(tab)
}

fn has_warning(tab: BrowserTab) -> Bool {
  question = tab.texts(css("dialog")).join(" ")
  expect question.starts_with(open_question) or question.starts_with("{warning} {open_question}")
  question.starts_with(warning)
}

fn decline(tab: BrowserTab) { tab.click(css("dialog button", text: "Cancel")) }

test "opening warns of a correction until it's saved" with scenarios, test_tabs {
  play(() => {
    race = board.drafted()
    tab = race.sol.open_tab("/elections/{race.id}/desk")
    tab.click("Edit “Dues should rise.”")
    tab.type("Statement", "Dues should not rise.")
    expect is_warned(tab)
    decline(tab)
    expect tab.value("Statement") == "Dues should not rise."
    tab.reload()
    expect is_warned(tab)
    decline(tab)

    tab.click("Edit “Dues should rise.”")
    tab.click("Save")
    expect not is_warned(tab)
    tab.click("Open")
    expect race.client(:ana).send(Server.replies.mine(race.id)).questions[0].statement.wording.text
      == "Dues should not rise."
  })
}

test "opening after the warning uses only what's saved" with scenarios, test_tabs {
  is_office = each(false, true)
  play(() => {
    race = board.drafted(with_offices)
    tab = race.sol.open_tab("/elections/{race.id}/desk")
    if is_office {
      tab.click("Edit the office “Fiscal council”")
      tab.type("Seats", "3")
    } else {
      tab.type("New statement", "Meetings should be online.")
    }

    expect is_warned(tab)
    tab.click("Open")
    opened = race.sol.send(Server.desk.get(race.id))
    expect opened.stage == :collecting and opened.statements.size == 4
    expect opened.offices.map(it => it.terms.seats) == [1, 1, 2]
  })
}

test "opening doesn't warn of a canceled edit, unsent details or another draft's typing"
    with scenarios, test_tabs {
  play(() => {
    race = board.drafted()
    other = race.sol.send(creating("Council 2027"))
    tab = race.sol.open_tab("/elections/{other}/desk")
    tab.type("New statement", "Meetings should be online.")
    tab.visit("/elections/{race.id}/desk")
    tab.click("Edit “Dues should rise.”")
    tab.type("Statement", "Dues should not rise.")
    tab.click("Cancel")
    tab.click("Edit details")
    tab.type("Introduction", "Half a thought")
    tab.press("escape")
    expect not is_warned(tab)
  })
}

// Whether opening fixes what the form is for. It's none for the forms that only come afterward.
table is_fixed(kind: Form) -> Bool? {
  :new_statement or :rewording or :new_office or :office => true
  :new_election or :details or :invitation               => false
  :reply or :pitch                                       => none
}

test "opening warns of just the typing that it would leave out, wherever that was begun"
    with scenarios, test_tabs {
  set_time_limit(3m)
  (kind, whence) = (each(Form.all), each(Whence.all))
  expected = is_fixed(kind) else return
  play(() => {
    (sol, first) = type_in(kind)
    address: Text = "/elections/{sol.send(Server.elections.list())[0].id}/desk"
    tab = leave(kind, whence, sol, first, address)
    if tab.address() != address { tab.visit(address) }
    expect is_warned(tab) == expected
  })
}

test "opening asks again if another tab began typing behind its question"
    with scenarios, test_tabs {
  // The second is the same screen, but its drafts are kept apart.
  section = each("desk", "desk/")
  play(() => {
    race = board.drafted()
    tab = race.sol.open_tab("/elections/{race.id}/desk")
    expect not is_warned(tab)
    race.sol.open_tab("/elections/{race.id}/" + section).type("Topic (optional)", "Money")
    tab.click("Open")
    expect race.sol.send(Server.desk.get(race.id)).stage == :draft
    expect has_warning(tab)
    tab.click("Open")
    expect race.sol.send(Server.desk.get(race.id)).stage == :collecting
  })
}
