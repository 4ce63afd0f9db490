import server/scenarios { Checkpoint, checkpoint, last_as_reply, set_peer, wait }
import ./board { seen_desk, with_offices }
import ./candidates
import ./desk
import ./main { play }
import ./people { invited }

fn mail_counts(since: Checkpoint, names: [Str]) -> List<Int> {
  names.map(name => since.outgoing_calls("MAIL {name}@example.com").size)
}

test "each candidate is mailed once, when they can begin to reply" with scenarios {
  play(() => {
    (race, (_, dora)) = (board.drafted(), invited("dora"))
    (since, names) = (checkpoint(), ["ana", "bia", "caio", "dora", "sol"])
    wait(1m)
    expect mail_counts(since, names) == [0, 0, 0, 0, 0]
    race.sol.send(Server.desk.open(race.id, seen_desk(race.sol, race.id)))
    wait(1m)
    expect mail_counts(since, names) == [1, 1, 1, 0, 0]
    for _ in 0..2 { race.sol.send(Server.candidates.add(race.id, dora)) }
    wait(1m)
    expect mail_counts(since, names) == [1, 1, 1, 1, 0]
    expect last_as_reply(since.outgoing_calls("MAIL dora")).body.lines()[..2]
      == ["Board 2027", "https://app.example/elections/{race.id}/reply"]
  })
}

test "mail that's held up still arrives, unless its candidate was removed" with scenarios {
  play(() => {
    race = board.drafted()
    set_peer("smtp", :down)
    race.sol.send(Server.desk.open(race.id, seen_desk(race.sol, race.id)))
    race.sol.send(Server.candidates.remove(race.id, board.seen_candidate(race.sol, race.id, "bia")))
    wait(1m)
    since = checkpoint()
    set_peer("smtp", :ok)
    wait(15m)
    expect mail_counts(since, ["ana", "bia", "caio"]) == [1, 0, 1]
  })
}

test "the mail gives a candidate's office, and comes again if they're moved once it's open"
    with scenarios {
  play(() => {
    race = board.drafted(with_offices)
    (since, names) = (checkpoint(), ["ana", "bia", "caio"])
    race.sol.send(race.moving(:bia, :treasurer))
    wait(1m)
    expect mail_counts(since, names) == [0, 0, 0]
    race.open()
    wait(1m)
    first = last_as_reply(since.outgoing_calls("MAIL caio")).body
    expect first.lines()[2] == "Cargo / Office: Fiscal council" and first.contains("can now answer")

    for _ in 0..2 { race.sol.send(race.moving(:caio, :president)) }
    wait(1m)
    expect mail_counts(since, names) == [1, 1, 2]
    second = last_as_reply(since.outgoing_calls("MAIL caio")).body
    expect second.lines()[..3] == [
      "Board 2027",
      "https://app.example/elections/{race.id}/reply",
      "Cargo / Office: President",
    ]
    expect second.contains("mudou o cargo") and second.contains("has changed the office")
  })
}
