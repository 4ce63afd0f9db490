// An election with offices, for the scenes to share. Sol is its secretary.
import calls { Edit, ExportCall }
import server/scenarios { TestClient }
import ../share/details { Details }
import ../share/office { Office, Terms }
import ../share/questionnaire { Explanation, Reply, Statement, Wording }
import ../share/scale { Position }
import ./answers
import ./board
import ./candidates
import ./desk
import ./offices
import ./people { id_of, invited }
import ./replies
import ./statements

pub table Post | terms: Terms {
  president    | Terms { name: "President" }
  treasurer    | Terms { name: "Treasurer" }
  council      | Terms { name: "Fiscal council", seats: 2 }
}

// Nobody stands for Treasurer.
pub table Runner | post: Post {
  ana            | :president
  bia            | :president
  caio           | :council
  davi           | :council
  eva            | :council
}

pub data Slate {
  id: Text,
  offices: List<Office>,
  statements: List<Statement>,
  sol: TestClient,
  runners: List<TestClient>,
}

pub fn Slate.client(self, runner: Runner) -> TestClient { @runners[Int(runner)] }

pub fn Slate.office_id(self, post: Post) -> Text { @offices[Int(post)].id }

// The first two statements are for everyone, the third for President, and the fourth for the rest.
pub fn drafted() -> Slate {
  (sol, _) = invited("sol", :secretary)
  id = sol.send(Server.desk.create(Details { title: "Board 2027" }))
  for post in Post.all { sol.send(Server.offices.add(id, post.terms)) }
  set_up = sol.send(Server.desk.get(id)).offices
  ids = set_up.map(it => it.id)
  for wording in [
    Wording { text: board.dues },
    Wording { text: board.sponsors },
    Wording { text: board.travel, office_ids: ids[..1] },
    Wording { text: board.minutes, office_ids: ids[1..] },
  ] {
    sol.send(Server.statements.add(id, wording))
  }

  // They're added out of alphabetical order, so that a list which isn't sorted gets noticed.
  var runners = List<TestClient>()
  for runner in reverse Runner.all {
    (client, user_id) = invited(runner.name)
    sol.send(Server.candidates.add(id, user_id, office_id: ids[Int(runner.post)]))
    runners.insert(0, client)
  }

  Slate { id, offices: set_up, statements: sol.send(Server.desk.get(id)).statements, sol, runners }
}

// The call for a candidate's first reply to the statement at `index`.
pub fn Slate.replying(
  self,
  index: Int,
  position: Position,
  explanation: Explanation,
) -> ExportCall<Reply?> {
  reply = Reply { position, explanation }
  Server.replies.write(@id, @statements[index].id, Edit.of(none, some(reply)))
}

// Bia skips the third statement. The other gaps are what they aren't asked.
table positions_of(runner: Runner) -> List<Position?> {
  :ana  => [:strongly_agree, :agree, :strongly_disagree, none]
  :bia  => [:disagree, :strongly_agree, none, none]
  :caio => [:agree, :agree, none, :agree]
  :davi => [:strongly_agree, :agree, none, :strongly_agree]
  :eva  => [:strongly_agree, :disagree, none, :strongly_agree]
}

// It's open, and the candidates have given those replies.
pub fn answered() -> Slate {
  race = drafted()
  race.open()
  for runner in Runner.all {
    for index, choice in positions_of(runner) {
      position = choice else continue
      reason = "{runner.name}'s reason {index + 1}"
      _ = race.client(runner).send(race.replying(index, position, reason))
    }
  }

  race
}

pub fn Slate.open(self) { @sol.send(Server.desk.open(@id, board.seen_desk(@sol, @id))) }

pub fn Slate.publish(self) {
  @sol.send(Server.desk.publish(@id, board.seen_desk(@sol, @id)))
}

pub fn Slate.moving(self, runner: Runner, post: Post) -> ExportCall<()> {
  Server.candidates.move(@id, id_of(@sol, runner.name), @office_id(post))
}

pub fn Slate.answering(self, index: Int, position: Position?) -> ExportCall<()> {
  Server.answers.set_position(@statements[index].id, @id, position)
}
