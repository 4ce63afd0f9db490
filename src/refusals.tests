// Refusals are in the page's language. `stet build` lists the app's own sentences that have no
// translation, but not all of those that Stet's server and accounts refuse with.
import calls { ExportCall, RefusalBody }
import json
import messages
import test_tabs { BrowserTab, css, open_tab, wait }
import server/scenarios { TestClient, anonymous, checkpoint }
import ./account { joined, mailed_code, signed_in }
import ./board { creating }
import ./candidates
import ./main { play }
import ./people { id_of, invited }
import ./reset
import ./roles { Role }

table Language | no_permission: Str                        | in_use: Str {
  en           | "You don't have permission to do that."   | "That account may be in use, so it can't be withdrawn."
  pt           | "Você não tem permissão para fazer isso." | "Essa conta pode estar em uso, então o convite não pode ser cancelado."
}

test "a member is refused the desk and People in the page's language" with scenarios, test_tabs {
  language = each(Language.all)
  play(() => {
    (race, mel) = (board.published(), joined("mel"))
    tab = mel.open_tab("/elections/{race.id}/desk?lang={language.name}")
    expect tab.texts(css(".empty h1")) == [language.no_permission]
    tab.visit("/people")
    expect tab.texts(css(".empty h1")) == [language.no_permission]
  })
}

test "a secretary is refused a secretary's invitation in the page's language"
    with scenarios, test_tabs {
  language = each(Language.all)
  play(() => {
    (sol, _) = invited("sol", :secretary)
    signed_in("admin").send(Server.people.invite("rui", "rui@example.com", :secretary))
    tab = sol.open_tab("/people?lang={language.name}")
    tab.click(css("main header button"))
    tab.type(css("dialog input:not([type=email])"), "rui")
    tab.type(css("dialog [type=email]"), "rui@example.com")
    tab.click(css("dialog .primary"))
    expect tab.is_visible(language.no_permission)
    expect sol.send(Server.people.list()).any(it => it.name == "rui" and it.role == :secretary)
  })
}

test "an invitation that was just accepted isn't withdrawn, in the page's language"
    with scenarios, test_tabs {
  language = each(Language.all)
  play(() => {
    ((sol, _), since) = (invited("sol", :secretary), checkpoint())
    sol.send(Server.people.invite("rui", "rui@example.com", :member))
    code = mailed_code("rui", since)
    tab = sol.open_tab("/people?lang={language.name}")
    tab.click(css("[aria-label$='rui@example.com']"))
    tab.set_network(:late_request(1s))
    tab.click(css("[role=menuitem]:last-child"))
    anonymous().send(Server.reset.set_password(code, "a-password"))
    wait(5s)
    expect tab.is_visible(language.in_use)
    expect sol.send(Server.people.list()).any(it => it.name == "rui" and not it.is_invited)
  })
}

const catalog_file: [u8] = embed "../site/catalogs/pt.json"

fn catalog() -> Map<Text, Text> { messages.read_catalog(catalog_file.utf8_lossy()) }

// Sends a call, and keeps the sentence that it's refused with, if any.
fn note<T: Owned>(edit sentences: Set<Text>, client: TestClient, call: ExportCall<T>) {
  _ = client.send(call) catch error {
    template = json.try_decode<RefusalBody>(error.reply else "")?.template
    sentences.add(template?.sentence else error.message)
    return
  }
}

fn untranslated(sentences: Set<Text>) -> List<Text> {
  known = catalog()
  var missing = List<Text>()
  for sentence in sentences {
    if not known.has("text: {sentence}") { missing.push(sentence) }
  }

  missing
}

// What may have become of an account since a page showed it.
type Account = invited | accepted | disabled | withdrawn | standing | own

test "whatever anyone does to any account, its refusal has a translation" with scenarios {
  set_time_limit(3m)
  (caller_role, role, account) = (each(Role.all), each(Role.all), each(Account.all))
  play(() => {
    ((caller, own_id), admin, since) =
      (invited("sol", caller_role), signed_in("admin"), checkpoint())
    admin.send(Server.people.invite("rui", "rui@example.com", role))
    (code, id) =
      (mailed_code("rui", since), if account == :own { own_id } else { id_of(admin, "rui") })
    email = if account == :own { "sol@example.com" } else { "rui@example.com" }
    var sentences = Set<Text>()
    match account {
      :invited | :own => {}
      :accepted => anonymous().send(Server.reset.set_password(code, "a-password"))
      :disabled => admin.send(Server.people.set_disabled(id, true))
      :withdrawn => admin.send(Server.people.withdraw(id))
      :standing => {
        election = admin.send(creating("Board 2027"))
        note(edit sentences, admin, Server.candidates.add(election, id))
      }
    }

    for other in reverse Role.all {
      note(edit sentences, caller, Server.people.set_role(id, other))
      if account != :withdrawn {
        note(edit sentences, caller, Server.people.invite("rui", email, other))
      }
    }

    for is_disabled in [true, false] {
      note(edit sentences, caller, Server.people.set_disabled(id, is_disabled))
    }

    note(edit sentences, caller, Server.people.withdraw(id))
    note(edit sentences, anonymous(), Server.account.sign_in(email, "a-password"))
    note(edit sentences, anonymous(), Server.reset.set_password(code, "a-password"))
    expect untranslated(sentences) == []
  })
}

test "whatever is wrong with an address, a code or a password, its refusal has a translation"
    with scenarios {
  play(() => {
    (admin, visitor) = (signed_in("admin"), anonymous())
    var sentences = Set<Text>()
    for email in ["a@b", "admin@example.com", "{"a".repeat(2_000_000)}@example.com"] {
      note(edit sentences, admin, Server.people.invite("rui", email, :member))
      note(edit sentences, visitor, Server.account.join("rui", email, "a-password", none))
      note(edit sentences, visitor, Server.account.sign_in(email, "a-wrong-one"))
      note(edit sentences, visitor, Server.reset.send_link(email))
    }

    for password in ["x", "password"] {
      note(edit sentences, admin, Server.account.change_password("a-password", password))
      note(edit sentences, admin, Server.account.change_password(password, "a-new-password"))
    }

    // There's a limit on tries.
    for _ in 0..80 {
      note(edit sentences, visitor, Server.reset.send_link("rui@example.com"))
      note(edit sentences, visitor, Server.reset.set_password("wrong", "a-password"))
      note(
        edit sentences,
        visitor,
        Server.account.join("rui", "rui@example.com", "a-password", "wrong"),
      )
    }

    expect sentences.has("There have been too many attempts. Try again later.")
    expect untranslated(sentences) == []
  })
}

// Returns the refusals that the tab shows, apart from those that are in the catalog's Portuguese.
fn foreign_refusals(tab: BrowserTab) -> List<Text> {
  portuguese = catalog().values()
  tab.texts(css(".empty h1, .field-error, .form-error")).filter(it => not portuguese.has(it))
}

test "whoever opens any screen at any stage, its refusal is in Portuguese"
    with scenarios, test_tabs {
  set_time_limit(3m)
  (name, stage) = (each("ana", "mel", "sol"), each(0..3))
  play(() => {
    (race, _) = (board.drafted(), joined("mel"))
    if stage > 0 { race.open() }
    if stage > 1 { race.publish() }
    tab = signed_in(name).open_tab("/people?lang=pt")
    expect foreign_refusals(tab) == []
    for section in ["desk", "reply", "answer", "matches", "statements", "candidates/x", "other"] {
      tab.visit("/elections/{race.id}/" + section)
      expect foreign_refusals(tab) == []
    }
  })
}

// The browser here is in English, as a Portuguese reader's may be.
test "a form refuses a bad address in Portuguese, and then takes a good one"
    with scenarios, test_tabs {
  (path, opener) = each(
    ("/", ""),
    ("/", "Criar uma conta"),
    ("/forgot-password", ""),
    ("/people", "Convidar alguém"),
  )
  play(() => {
    address = "{path}?lang=pt"
    tab = if path == "/people" { signed_in("admin").open_tab(address) } else { open_tab(address) }
    if opener != "" { tab.click(opener) }
    for email in ["", "rui", "rui@", "ruí@example.com", "rui@example.com"] {
      tab.type(css("[type=email]"), email)
      tab.click(css("form .primary"))
      expect foreign_refusals(tab) == []
      expect (tab.attribute(css("[type=email]"), "aria-invalid") == "true")
        == (email != "rui@example.com")
    }
  })
}

test "a form refuses half a date in Portuguese, and then takes a whole one"
    with scenarios, test_tabs {
  label = each("Prazo das respostas", "Dia da votação")
  play(() => {
    tab = signed_in("admin").open_tab("/?lang=pt")
    tab.click("Nova eleição")
    tab.type("Título", "Diretoria")
    tab.press_in(label, "1")
    tab.click("Criar rascunho")
    expect tab.texts(css(".field-error")) == ["Informe uma data."]
    tab.type(label, "2027-03-10")
    tab.click("Criar rascunho")
    expect tab.texts(css("h1")) == ["Diretoria"]
  })
}
