// Data that this release can't make, since it has candidates who hold a role. Commit db01fc2 saved
// test/old_data in a scene, which ran `board.drafted` and then added two more candidates: Sam, who
// is a secretary, and the admin.
import server/scenarios { move_clock }
import ./account { signed_in }
import ./board { Race }
import ./desk
import ./elections
import ./main { play }

const first_journal: [u8] = embed "../test/old_data/state.0"
const second_journal: [u8] = embed "../test/old_data/state.1"
const journal_end: [u8] = embed "../test/old_data/state.end"

// Starts the server on that data, and gives the scene its draft.
pub fn play_on_old_data(scene: fn(Race)) {
  files: [(Str, [u8])] = [
    ("data/state.0", first_journal),
    ("data/state.1", second_journal),
    ("data/state.end", journal_end),
  ]

  play(files: files, () => {
    // Every scene uses the same idempotency keys, so the saved ones have to expire first.
    move_clock(48h)
    sol = signed_in("sol")
    id = copy sol.send(Server.elections.list())[0].id
    statements = sol.send(Server.desk.get(id)).statements
    (ana, bia, caio) = (signed_in("ana"), signed_in("bia"), signed_in("caio"))
    scene(Race { id, statements, sol, ana, bia, caio })
  })
}
