import calls { CallErrorKind, Edit, Seen }
import test_tabs
import server/access_test { Customer }
import server/scenarios { TestClient, anonymous }
import server/two_worlds
import ../share/office { Office, Terms }
import ../share/questionnaire { Reply, Wording }
import ./account { joined, signed_in }
import ./answers
import ./board { Race, creating, seen_candidate, seen_desk, with_offices }
import ./candidates
import ./desk
import ./main { play }
import ./offices
import ./old_data { play_on_old_data }
import ./people { id_of, invited }
import ./replies { Question }
import ./roles { Role }
import ./statements

// This fails if a user can see or change what's another's, or use what's only for staff. It finds
// each export by itself. What the app is meant to share is listed here.
test "each route keeps users apart" with scenarios {
  set_time_limit(5m)
  access_test.run(play, set_up_users, [
    :shared("/_calls/account/join"),
    :shared("/_calls/reset/*"),

    // Every member may see who is standing, and what has been published.
    :shared("/_calls/elections/*"),
    :shared("/_calls/matches/*"),

    // Every member may answer a published election. Each still has their own answers.
    :shared_input("/_calls/answers/*", "id"),
    :shared_input("/_calls/answers/*", "statement_id"),
  ])
}

// The test above lets a `:shared` route send anything. Each of these plays a scene twice, changing
// only a secret, and fails if any route then sends an outsider something different.
test "only a secretary can tell what a member's email address is" with scenarios {
  set_time_limit(5m)
  two_worlds.run(play, worlds => {
    (admin, (bo, _)) = (signed_in("admin"), invited("bo"))
    _ = worlds.secretly_either(
      owner: admin,
      outsiders: [bo, anonymous()],
      () => admin.post_call(Server.people.invite("Ann", "ann@example.com", :member)),
      () => admin.post_call(Server.people.invite("Ann", "amy@example.com", :member)),
    )

    // two_worlds can't make up this call, since its arguments have to agree.
    id = admin.send(creating("Board 2027"))
    admin.send(Server.statements.add(id, Wording { text: board.dues }))
    first = copy admin.send(Server.desk.get(id)).statements[0]
    rewording = Edit.of(first.wording, Wording { text: "Dues should fall." })
    for caller in [bo, anonymous(), admin] {
      _ = caller.post_call(Server.statements.reword(id, first.id, rewording))
    }

    try_an_office(admin, id, [bo, anonymous(), admin])
  })
}

test "nobody else can tell what a candidate has replied, before publication" with scenarios {
  set_time_limit(10m)
  two_worlds.run(play, worlds => {
    race = board.opened()
    outsiders = [race.client(:bia), signed_in("admin"), anonymous()]
    _ = worlds.secretly_either(
      owner: race.client(:ana),
      outsiders: outsiders,
      () => race.client(:ana).post_call(race.replying(0, :agree, "We need the money.")),
      () => race.client(:ana).post_call(race.replying(1, :disagree, "We need them.")),
    )
    pry(race, outsiders)
  })
}

test "nobody else can tell whether a candidate has an introduction, before publication"
    with scenarios {
  set_time_limit(10m)
  two_worlds.run(play, worlds => {
    race = board.opened()
    outsiders = [race.client(:bia), signed_in("admin"), anonymous()]
    _ = worlds.secretly(
      owner: race.client(:ana),
      outsiders: outsiders,
      () => race.client(:ana)
        .post_call(Server.replies.write_pitch(race.id, Edit.of("", "I pack for Debian."))),
    )
    pry(race, outsiders)
  })
}

test "nobody else can tell whether a member has answered, or how" with scenarios {
  set_time_limit(10m)
  two_worlds.run(play, worlds => {
    (race, mel) = (board.published(), joined("mel"))
    outsiders = [race.client(:ana), signed_in("admin"), anonymous()]
    _ = worlds.secretly(
      owner: mel,
      outsiders: outsiders,
      () => mel.post_call(race.answering(0, :agree)),
    )
    pry(race, outsiders)
  })
}

test "nobody else can tell that a reply was set aside, even after publication" with scenarios {
  set_time_limit(10m)
  two_worlds.run(play, worlds => {
    race = board.opened(with_offices)
    (ana, caio) = (race.client(:ana), race.client(:caio))
    outsiders = [ana, signed_in("admin"), anonymous()]
    _ = caio.send(race.replying(0, :agree, "We need the money."))
    _ = worlds.secretly(
      owner: caio,
      outsiders: outsiders,
      () => caio.post_call(race.replying(3, :disagree, "Some are private.")),
    )
    race.sol.send(race.moving(:caio, :president))
    race.publish()
    ana.send(race.answering(3, :agree))
    pry(race, outsiders)
  })
}

// two_worlds can't make up these calls, since their arguments have to agree. So each outsider sends
// them for the election that has the secret, and for a second one, in which they can work.
fn pry(race: Race, outsiders: [TestClient]) {
  admin = signed_in("admin")
  other = admin.send(creating("Council", copy_from: race.id))
  first = race.statements[0]
  rewording = Edit.of(first.wording, Wording { text: "Dues should fall." })
  for outsider in outsiders {
    for id in [race.id, other] {
      _ = outsider.post_call(Server.statements.reword(id, first.id, rewording))
      _ = outsider.post_call(Server.statements.move(id, first.id, none))
      _ = outsider.post_call(Server.statements.remove(id, Seen.of(race.statements[1])))
    }
  }

  try_an_office(admin, other, outsiders)
  for name in ["Chair", "Clerk"] { admin.send(Server.offices.add(other, Terms { name })) }
  [.., chair, clerk] = admin.send(Server.desk.get(other)).offices else panic("two were added")
  for name in ["ana", "bia", "caio"] {
    admin.send(Server.candidates.add(other, id_of(admin, name), office_id: chair.id))
  }

  admin.send(Server.desk.open(other, seen_desk(admin, other)))
  (bia, caio) = (id_of(admin, "bia"), board.seen_candidate(admin, other, "caio"))
  for outsider in outsiders {
    _ = outsider.post_call(Server.replies.write_pitch(other, Edit.of("", "I pack for Debian.")))
    for id in [race.id, other] {
      _ = outsider.post_call(Server.candidates.move(id, bia, clerk.id))
      _ = outsider.post_call(Server.candidates.remove(id, caio))
    }
  }

  // In one world, this is an exact guess at what Ana wrote.
  guess = some(Reply { position: :agree, explanation: "We need the money." })
  for outsider in outsiders {
    _ = outsider.post_call(Server.replies.write(other, first.id, Edit.of(none, guess)))
    for id in [race.id, other] {
      _ = outsider.post_call(Server.replies.withdraw(id, Seen.of(Question {
        statement: first,
        reply: guess,
      })))
    }
  }

  // This is the second election's desk, so the first isn't published, which would end its secret.
  seen = seen_desk(admin, other)
  for outsider in outsiders {
    for id in [race.id, other] { _ = outsider.post_call(Server.desk.publish(id, seen)) }
  }

  desk = admin.send(Server.desk.get(other))
  expect desk.stage == :published and desk.candidates.all(it => it.reply_count == 0)
  expect desk.statements.last()?.wording.text == "Dues should fall."
}

// Has each outsider rename and move an office in this draft, and then removes it.
fn try_an_office(admin: TestClient, id: Str, outsiders: [TestClient]) {
  admin.send(Server.offices.add(id, Terms { name: "Chair" }))
  chair = copy (admin.send(Server.desk.get(id)).offices.last() else panic("it was added"))
  renamed = Office { ..chair, terms: Terms { name: "Clerk" } }
  renaming = Server.offices.update(id, chair.id, Edit.of(chair.terms, renamed.terms))
  for outsider in outsiders {
    _ = outsider.post_call(renaming)
    _ = outsider.post_call(Server.offices.move(id, chair.id, none))
  }

  admin.send(Server.offices.remove(id, Seen.of(renamed)))
}

test "only a secretary who isn't standing can use the desk" with scenarios {
  play_on_old_data(race => {
    admin = signed_in("admin")
    (id, first, bia) = (race.id, race.statements[0], id_of(admin, "bia"))
    race.sol.send(Server.offices.add(id, Terms { name: "Chair" }))
    seen = seen_desk(race.sol, id)
    chair = seen.value.offices[0]
    for (caller, kind) in [
      (race.client(:ana), CallErrorKind.forbidden),
      (admin, CallErrorKind.forbidden),
      (signed_in("sam"), CallErrorKind.forbidden),
      (anonymous(), CallErrorKind.signed_out),
    ] {
      for call in [
        Server.desk.open(id, seen),
        Server.desk.publish(id, seen),
        Server.desk.delete(id, seen),
        Server.candidates.add(id, bia),
        Server.candidates.remove(id, Seen.of(seen.value.candidates[2])),
        Server.candidates.move(id, bia, chair.id),
        Server.offices.add(id, Terms { name: "Mine" }),
        Server.offices.remove(id, Seen.of(chair)),
        Server.offices.move(id, chair.id, none),
        Server.statements.add(id, Wording { text: "Elect me." }),
        Server.statements.remove(id, Seen.of(first)),
        Server.statements.move(id, first.id, none),
      ] {
        expect caller.send(call) fails e and e.kind == kind
      }

      rewording = Edit.of(first.wording, first.wording)
      expect caller.send(Server.statements.reword(id, first.id, rewording)) fails e
        and e.kind == kind
      renaming = Edit.of(chair.terms, chair.terms)
      expect caller.send(Server.offices.update(id, chair.id, renaming)) fails e and e.kind == kind
      editing = Edit.of(seen.value.details, seen.value.details)
      expect caller.send(Server.desk.update(id, editing)) fails e and e.kind == kind
    }
  })
}

test "nobody runs an election that they're standing in" with scenarios, test_tabs {
  play_on_old_data(race => {
    (id, sol, sam) = (race.id, race.sol, signed_in("sam"))
    expect sol.send(Server.candidates.add(id, id_of(sol, "sol"))) fails e and e.kind is :forbidden

    expect sam.send(Server.desk.get(id)) fails e and e.kind is :forbidden
    race.open()
    tab = sam.open_tab("/elections/{id}")
    expect tab.is_visible("Your candidacy") and not tab.is_visible("Secretary's desk")
    expect sam.send(Server.desk.get(id)) fails e and e.kind is :forbidden
    expect sam.send(Server.candidates.remove(id, seen_candidate(sol, id, "sam"))) fails e
      and e.message == "You're standing in this election, so another secretary has to run it."
  })
}

// List what a lower role may use after `except`, so that a route that's added later is refused too.
const only_for_admins = """
  /_calls/people/* except /_calls/people/list /_calls/people/invite /_calls/people/withdraw
  /_calls/people/set_disabled
  """

// This is called for each of two users, on one server. If the test can't make an export work, it
// prints a line to add here, and a release waits for that.
fn set_up_users(name: Str) -> Customer {
  (user, signed_out, admin) = (joined(name), joined("old-{name}"), signed_in("admin"))
  expect signed_out.post("/_calls/sign_out", "").status() == 204
  ((clerk, _), (leaver, leaver_id)) =
    (invited("clerk-{name}", :secretary), invited("left-{name}", :secretary))

  // The user will be a candidate, so the test needs someone else to give a role to.
  (_, spare_id) = invited("spare-{name}")
  for role in Role.all { admin.send(Server.people.set_role(spare_id, role)) }
  take_part(admin, user, name)
  Customer {
    people: [user],
    staff: [copy admin, copy clerk],  // They may see every user's data.
    staff_only: [
      "/_calls/people/*", "/_calls/candidates/*", "/_calls/desk/*", "/_calls/statements/*",
      "/_calls/offices/*",
    ],
    refused: [(signed_out, "/_calls/account/profile"), (clerk, only_for_admins)],
    leavers: [(leaver, admin.new_call(Server.people.set_disabled(leaver_id, true)))],
  }
}

// Gives the user a sealed reply in one election, and a published reply and an answer in another.
fn take_part(admin: TestClient, user: TestClient, name: Str) {
  sealed_id = admin.send(creating("Board"))
  admin.send(Server.statements.add(sealed_id, Wording { text: board.dues }))
  admin.send(Server.offices.add(sealed_id, Terms { name: "Chair" }))
  chair = copy admin.send(Server.desk.get(sealed_id)).offices[0].id
  admin.send(Server.offices.move(sealed_id, chair, chair))
  published_id = admin.send(creating("Board", copy_from: sealed_id))
  ids = [sealed_id, published_id]
  for id in ids {
    admin.send(Server.candidates.add(id, id_of(admin, name), office_id: chair))
  }

  for id in ids { admin.send(Server.desk.open(id, seen_desk(admin, id))) }

  statement_id = copy user.send(Server.replies.mine(sealed_id)).questions[0].statement.id
  reply = Reply { position: :agree, explanation: "Because {name} says so." }
  for id in ids {
    _ = user.send(Server.replies.write(id, statement_id, Edit.of(none, some(reply))))
  }

  admin.send(Server.desk.publish(published_id, seen_desk(admin, published_id)))
  user.send(Server.answers.set_position(statement_id, published_id, :agree))
}
