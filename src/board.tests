// An election for the scenes to share. Sol is its secretary, and Ana, Bia and Caio are standing.
import calls { Edit, ExportCall, Seen }
import server/scenarios { TestClient }
import ../share/details { Details }
import ../share/questionnaire { Explanation, Reply, Statement, Wording }
import ../share/scale { Position }
import ./answers
import ./candidates
import ./desk { Desk, Progress }
import ./people { id_of, invited }
import ./replies
import ./statements

pub data Race {
  id: Text,
  statements: List<Statement>,
  sol: TestClient,
  ana: TestClient,
  bia: TestClient,
  caio: TestClient,
}

pub const dues = "Dues should rise."
pub const sponsors = "We should refuse proprietary sponsors."
pub const travel = "The conference should travel."
pub const minutes = "Minutes should be public."

pub fn drafted() -> Race {
  (sol, _) = invited("sol", :secretary)
  id = sol.send(Server.desk.create(Details { title: "Board 2027" }))
  for text in [dues, sponsors, travel, minutes] {
    sol.send(Server.statements.add(id, Wording { text }))
  }

  // They're added out of alphabetical order, so that a list which isn't sorted gets noticed.
  (caio, ana, bia) =
    (nominated(sol, id, "caio"), nominated(sol, id, "ana"), nominated(sol, id, "bia"))
  Race { id, statements: sol.send(Server.desk.get(id)).statements, sol, ana, bia, caio }
}

fn nominated(secretary: TestClient, id: Str, name: Str) -> TestClient {
  (client, user_id) = invited(name)
  secretary.send(Server.candidates.add(id, user_id))
  client
}

pub fn opened() -> Race {
  race = drafted()
  race.open()
  race
}

// The call for a candidate's first reply to the statement at `index`.
pub fn Race.replying(
  self,
  index: Int,
  position: Position,
  explanation: Explanation,
) -> ExportCall<Reply?> {
  Server.replies.write(@id, @statements[index].id, Edit.of(none, some(Reply {
    position,
    explanation,
  })))
}

// The replies that `published` has each candidate give. Caio skips the second statement.
const positions: List<(Position, Position, Position?)> = [
  // Ana, Bia, Caio
  (:strongly_agree, :disagree, :agree),
  (:agree, :strongly_agree, none),
  (:strongly_disagree, :neutral, :agree),
  (:agree, :agree, :agree),
]

pub fn published() -> Race {
  race = opened()
  for index, (anas, bias, caios) in positions {
    _ = race.ana.send(race.replying(index, anas, "Ana's reason {index + 1}"))
    _ = race.bia.send(race.replying(index, bias, "Bia's reason {index + 1}"))
    if caios is some(position) {
      _ = race.caio.send(race.replying(index, position, "Caio's reason {index + 1}"))
    }
  }

  _ = race.ana.send(Server.replies.write_pitch(race.id, Edit.of("", "I pack for Debian.")))
  race.publish()
  race
}

// The call for a member's answer to the statement at `index`.
pub fn Race.answering(self, index: Int, position: Position?) -> ExportCall<()> {
  Server.answers.set_position(@statements[index].id, @id, position)
}

pub fn Race.doubling(self, index: Int) -> ExportCall<()> {
  Server.answers.set_double(@statements[index].id, @id, true)
}

pub fn Race.open(self) { @sol.send(Server.desk.open(@id, seen_desk(@sol, @id))) }
pub fn Race.publish(self) { @sol.send(Server.desk.publish(@id, seen_desk(@sol, @id))) }

pub fn seen_desk(secretary: TestClient, id: Str) -> Seen<Desk> {
  Seen.of(secretary.send(Server.desk.get(id)))
}

pub fn seen_candidate(secretary: TestClient, id: Str, name: Str) -> Seen<Progress> {
  candidates = secretary.send(Server.desk.get(id)).candidates
  Seen.of(candidates.first_where(it => it.name == name) else panic("they aren't standing"))
}

// Returns the words with which a call is refused.
pub fn refusal<T: Owned>(client: TestClient, call: ExportCall<T>) -> Text {
  _ = client.send(call) catch error { return copy error.message }
  "It wasn't refused."
}
