import test_tabs { css, wait }
import server/scenarios { TestClient, anonymous, checkpoint }
import ./account { mailed_code, signed_in }
import ./board { refusal }
import ./candidates
import ./main { play }
import ./old_data { play_on_old_data }
import ./people
import ./reset
import ./roles { Role }

// Returns someone whom the admin has invited, and their account's id.
pub fn invited(name: Str, role: Role = :member) -> (TestClient, Text) {
  (admin, since) = (signed_in("admin"), checkpoint())
  admin.send(Server.people.invite(name, "{name}@example.com", role))
  anonymous().send(Server.reset.set_password(mailed_code(name, since), "a-password"))
  (signed_in(name), id_of(admin, name))
}

pub fn id_of(staff: TestClient, name: Str) -> Text {
  everyone = staff.send(Server.people.list())
  copy (everyone.first_where(it => it.email == "{name}@example.com") else panic("not listed")).id
}

test "an admin invites someone as a secretary, demotes them, and disables them"
    with scenarios, test_tabs {
  play(() => {
    (office, since) = (signed_in("admin").open_tab("/account"), checkpoint())
    office.click("People")
    office.click("Invite someone")
    office.type("Their name", "ann")
    office.type("Their email", "ann@example.com")
    office.type("Their role", "secretary")
    office.click("Invite")
    expect office.texts(css("tbody tr"))
      == ["Admin admin@example.com Admin Active", "ann ann@example.com Secretary Invited"]
    anonymous().send(Server.reset.set_password(mailed_code("ann", since), "a-password"))

    ann = signed_in("ann")
    expect ann.send(Server.people.list()).size == 2
    wait(1s)
    office.click("Manage ann@example.com")
    office.click("Change role to Member")
    expect ann.send(Server.people.list()) fails e and e.kind is :forbidden
    office.click("Manage ann@example.com")
    office.click("Disable")
    expect ann.send(Server.people.list()) fails e and e.kind is :signed_out
  })
}

test "a secretary can't give a role, or change their equals or an admin" with scenarios {
  play(() => {
    ((ann, _), _) = (invited("ann", :secretary), invited("bo", :secretary))
    inviting = Server.people.invite("cy", "cy@example.com", :secretary)
    expect ann.send(inviting) fails e and e.kind is :forbidden
    for person in ann.send(Server.people.list()) {
      expect ann.send(Server.people.set_disabled(person.id, true)) fails e and e.kind is :forbidden
    }
  })
}

test "an admin can disable another, even the first, but not themselves" with scenarios {
  play(() => {
    ((ann, ann_id), first) = (invited("ann", :admin), signed_in("admin"))
    ann.send(Server.people.set_disabled(id_of(ann, "admin"), true))
    expect first.send(Server.people.list()) fails e and e.kind is :signed_out
    expect ann.send(Server.people.set_disabled(ann_id, true)) fails e and e.kind is :forbidden
  })
}

const hands_off = "You're standing against them, so someone else has to manage their account."

test "a candidate who is a secretary can't lock a rival out of replying" with scenarios {
  play_on_old_data(race => {
    (sam, admin) = (signed_in("sam"), signed_in("admin"))
    race.open()
    expect refusal(sam, Server.people.set_disabled(id_of(admin, "bia"), true)) == hands_off
    _ = race.client(:bia).send(race.replying(0, :agree, "Still here."))

    // Inviting someone again ends the link that they have.
    since = checkpoint()
    race.sol.send(Server.people.invite("Dora", "dora@example.com", :member))
    code = mailed_code("dora", since)
    race.sol.send(Server.candidates.add(race.id, id_of(admin, "dora")))
    expect refusal(sam, Server.people.invite("Dodo", "DORA@example.com", :member)) == hands_off
    anonymous().send(Server.reset.set_password(code, "a-password"))
  })
}

test "a candidate manages everyone but their rivals, until publication" with scenarios, test_tabs {
  play_on_old_data(race => {
    (admin, (_, mel)) = (signed_in("admin"), invited("mel"))
    bia = id_of(admin, "bia")
    race.open()
    expect refusal(admin, Server.people.set_role(bia, :secretary)) == hands_off
    admin.send(Server.people.set_disabled(mel, true))
    for is_disabled in [true, false] { race.sol.send(Server.people.set_disabled(bia, is_disabled)) }

    tab = admin.open_tab("/people")
    expect tab.is_visible("Manage mel@example.com") and not tab.is_visible("Manage bia@example.com")
    race.publish()
    admin.send(Server.people.set_disabled(bia, true))
  })
}
