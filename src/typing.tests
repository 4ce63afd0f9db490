// What someone has typed and not sent, when its form goes away.
import test_tabs { BrowserTab, css, wait }
import server/scenarios
import ./account { signed_in }
import ./board { Race, seen_candidate, seen_desk }
import ./candidates
import ./desk
import ./elections
import ./forms { Form, type_in }
import ./main { play }

test "a candidate can read their unsent explanation after the election is deleted"
    with scenarios, test_tabs {
  play(() => {
    race = board.opened()
    tab = race.client(:ana).open_tab("/elections/{race.id}/reply")
    tab.type(css("#statement-1 textarea"), "Half a thought")
    wait(2s)
    tab.close()
    race.sol.send(Server.desk.delete(race.id, seen_desk(race.sol, race.id)))
    expect race.client(:ana).open_tab("/elections/{race.id}/reply").is_visible("Half a thought")
  })
}

test "an election's introduction outlasts a slip of the Escape key" with scenarios, test_tabs {
  play(() => {
    race = board.drafted()
    tab = race.sol.open_tab("/elections/{race.id}/desk")
    tab.click("Edit details")
    tab.type("Introduction", "Half a thought")
    tab.press("escape")
    tab.click("Edit details")
    expect tab.value("Introduction") == "Half a thought"
  })
}

type Ending = published | deleted | removed

test "a candidate can read what they hadn't sent, however their turn ends"
    with scenarios, test_tabs {
  field = each("#statement-1 textarea", "#statement-2 textarea", "form.card textarea")
  ending = each(Ending.all)
  is_away = each(false, true)
  play(() => {
    race = board.opened()
    _ = race.client(:ana).send(race.replying(0, :agree, "An earlier thought"))
    tab = race.client(:ana).open_tab("/elections/{race.id}/reply")
    tab.click("Change")
    tab.type(css(field), "Half a thought")
    wait(2s)
    if is_away { tab.close() }
    match ending {
      :published => race.publish()
      :deleted => race.sol.send(Server.desk.delete(race.id, seen_desk(race.sol, race.id)))
      :removed =>
        race.sol.send(Server.candidates.remove(race.id, seen_candidate(race.sol, race.id, "ana")))
    }

    wait(2s)
    later = if is_away {
      race.client(:ana).open_tab("/elections/{race.id}/reply")
    } else {
      copy tab
    }

    expect later.screen().contains("Half a thought")
  })
}

type Closing = escape | reload | cancel

fn close(tab: BrowserTab, closing: Closing) {
  match closing {
    :escape => tab.press("escape")
    :reload => tab.reload()
    :cancel => tab.click("Cancel")
  }
}

test "only Cancel throws away what a secretary has typed in a dialog" with scenarios, test_tabs {
  opener = each("New election", "Edit details")
  closing = each(Closing.all)
  play(() => {
    race = board.drafted()
    tab = race.sol.open_tab(
      if opener == "New election" { "/" } else { "/elections/{race.id}/desk" }
    )
    tab.click(opener)
    tab.type("Introduction", "Half a thought")
    wait(2s)
    close(tab, closing)
    tab.click(opener)
    expect tab.value("Introduction") == if closing == :cancel { "" } else { "Half a thought" }
  })
}

// Finds a selector for each field in an element, so that a field that's added later is tried too.
fn fields_in(tab: BrowserTab, element: Str) -> List<Text> {
  field = ":is(input, textarea, select)"
  if tab.count(css("{element}{field}")) > 0 { return [Text(element)] }
  if tab.count(css("{element} {field}")) == 0 { return [] }
  var found = List<Text>()
  for child in 1..=tab.count(css("{element} > *")) {
    found.append(fields_in(tab, "{element} > :nth-child({child})"))
  }

  found
}

fn fill(tab: BrowserTab, field: Str) {
  match tab.attribute(css(field), "type") else "" {
    "checkbox" | "radio" => tab.click(css(field))
    "date" => tab.type(css(field), "2027-03-10")
    else => tab.type(css(field), tab.texts(css("{field} option")).last() else "7")
  }
}

fn entries(tab: BrowserTab, fields: [Text]) -> List<(Text, Int)> {
  fields.map(field => (tab.value(css(field)), tab.count(css("{field}:checked"))))
}

test "every field of every form is back after a reload" with scenarios, test_tabs {
  set_time_limit(2m)
  kind = each(Form.all)
  play(() => {
    (_, tab) = type_in(kind)
    fields = fields_in(tab, "form:focus-within")
    expect fields.size == tab.count(css("form:focus-within :is(input, textarea, select)")) > 0
    for field in fields { fill(tab, field) }
    before = entries(tab, fields)
    tab.reload()
    if kind.opener != "" { tab.click(kind.opener) }
    tab.focus(css(kind.field))
    expect entries(tab, fields) == before
  })
}

test "an election's details aren't offered again once they're saved" with scenarios, test_tabs {
  play(() => {
    tab = signed_in("admin").open_tab("/")
    tab.click("New election")
    tab.type("Title", "Board")
    tab.click("Create draft")
    tab.click("Edit details")
    tab.type("Title", "Council")
    tab.click("Save")
    expect not tab.screen().contains("hasn't been saved")
    tab.visit("/")
    tab.click("New election")
    expect tab.value("Title") == "" and not tab.screen().contains("hasn't been saved")
  })
}

const source = "Copy the statements of"

// Returns Sol's tab, in which "Board 2028" is filled in as a copy of the race, and isn't sent yet.
fn begin_copy(race: Race) -> BrowserTab {
  tab = race.sol.open_tab("/")
  tab.click("New election")
  tab.type("Title", "Board 2028")
  tab.type(source, "Board 2027")
  tab
}

// Gives each election's title and number of statements, newest first.
fn listed(race: Race) -> List<Text> {
  race.sol.send(Server.elections.list()).map(it => "{it.details.title}: {it.statement_count}")
}

test "an unsent election keeps which one it copies, just as it keeps its title"
    with scenarios, test_tabs {
  closing = each(Closing.all)
  play(() => {
    race = board.drafted()
    tab = begin_copy(race)
    close(tab, closing)
    tab.click("New election")
    if closing == :cancel {
      expect tab.value("Title") == "" and tab.value(source) == ""
    } else {
      expect tab.value("Title") == "Board 2028" and tab.value(source) == race.id
      tab.click("Create draft")
      expect listed(race) == ["Board 2028: 4", "Board 2027: 4"]
    }
  })
}

test "no draft is made while the chosen election can't be copied" with scenarios, test_tabs {
  is_form_open = each(false, true)
  play(() => {
    race = board.drafted()
    tab = begin_copy(race)
    if not is_form_open { tab.press("escape") }
    race.sol.send(Server.desk.delete(race.id, seen_desk(race.sol, race.id)))
    wait(2s)
    if not is_form_open { tab.click("New election") }
    told = "The election that you chose can't be copied any more. Choose another, or none."
    expect tab.is_visible(told) and tab.value("Title") == "Board 2028"
    tab.click("Create draft")
    expect listed(race) == []

    tab.type(source, "No other election")
    expect not tab.is_visible(told)
    tab.click("Create draft")
    expect listed(race) == ["Board 2028: 0"]
  })
}

test "a new election is made once, if its reply is lost and the page is reloaded"
    with scenarios, test_tabs {
  play(() => {
    race = board.drafted()
    tab = begin_copy(race)
    tab.set_network(:lost_reply(1))
    tab.click("Create draft")
    tab.reload()
    wait(1m)
    expect tab.is_visible("The form that you sent before this page loaded was saved.")
    tab.click("New election")
    expect tab.value("Title") == "" and listed(race) == ["Board 2028: 4", "Board 2027: 4"]
  })
}

// What commit dc67800 kept on the device, once "Board 2028" was typed as a new election's title.
const earlier_draft = `{"id":"1f8ad7fb","place":"/#new election","path":"/","key":"1[]","presets":[],"changes":[[["title"],"{\"kind\":\"text\",\"isOptional\":false,\"names\":[],\"parts\":[],\"rowKey\":null,\"hasPassword\":false}",[0,"","",null,false,[]],[0,"Board 2028","Board 2028",null,false,[]]]],"fields":{"title":[{"label":"Title","text":"Board 2028"}]},"changedAt":1803891600710}`

test "an unsent election from an earlier release goes back in its form" with scenarios, test_tabs {
  play(() => {
    tab = signed_in("admin").open_tab("/")
    tab.store(:unsent, "stet-draft/1f8ad7fb", earlier_draft)
    tab.reload()
    tab.click("New election")
    expect tab.value("Title") == "Board 2028"
  })
}
