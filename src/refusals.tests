// Refusals are in the page's language. `stet build` lists the app's own sentences that have no
// translation, but not all of those that Stet's server and accounts refuse with.
import test_tabs { css, wait }
import server/scenarios { anonymous, checkpoint }
import ./account { joined, mailed_code, signed_in }
import ./board
import ./main { play }
import ./people { invited }
import ./reset

table Language | no_permission: Str                        | in_use: Str {
  en           | "You don't have permission to do that."   | "That account may be in use, so it can't be withdrawn."
  pt           | "Você não tem permissão para fazer isso." | "Essa conta pode estar em uso, então o convite não pode ser cancelado."
}

test "a member is refused the desk and People in the page's language" with scenarios, test_tabs {
  language = Language.all[each(0..2)]
  play(() => {
    (race, mel) = (board.published(), joined("mel"))
    tab = mel.open_tab("/elections/{race.id}/desk?lang={language.name}")
    expect tab.texts(css(".empty h1")) == [language.no_permission]
    tab.visit("/people")
    expect tab.texts(css(".empty h1")) == [language.no_permission]
  })
}

test "a secretary is refused a secretary's invitation in the page's language"
    with scenarios, test_tabs {
  language = Language.all[each(0..2)]
  play(() => {
    (sol, _) = invited("sol", :secretary)
    signed_in("admin").send(Server.people.invite("rui", "rui@example.com", :secretary))
    tab = sol.open_tab("/people?lang={language.name}")
    tab.click(css("main header button"))
    tab.type(css("dialog input:not([type=email])"), "rui")
    tab.type(css("dialog [type=email]"), "rui@example.com")
    tab.click(css("dialog .primary"))
    expect tab.is_visible(language.no_permission)
    expect sol.send(Server.people.list()).any(it => it.name == "rui" and it.role == :secretary)
  })
}

test "an invitation that was just accepted isn't withdrawn, in the page's language"
    with scenarios, test_tabs {
  language = Language.all[each(0..2)]
  play(() => {
    ((sol, _), since) = (invited("sol", :secretary), checkpoint())
    sol.send(Server.people.invite("rui", "rui@example.com", :member))
    code = mailed_code("rui", since)
    tab = sol.open_tab("/people?lang={language.name}")
    tab.click(css("[aria-label$='rui@example.com']"))
    tab.set_network(:late_request(1s))
    tab.click(css("[role=menuitem]:last-child"))
    anonymous().send(Server.reset.set_password(code, "a-password"))
    wait(5s)
    expect tab.is_visible(language.in_use)
    expect sol.send(Server.people.list()).any(it => it.name == "rui" and not it.is_invited)
  })
}
