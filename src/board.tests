// The one way for a scene to build an election. Pick how far along it is, with `drafted`, `opened`,
// `answered` or `published`, and what's in it, with a Plan. Sol is always its secretary.
import calls { Edit, ExportCall, Seen }
import server/scenarios { TestClient }
import ../share/details { Proposal, Title }
import ../share/office { Office, Terms }
import ../share/questionnaire { Explanation, Pitch, Reply, Statement, StatementText, Wording }
import ../share/scale { Position }
import ./answers
import ./candidates
import ./desk { Desk, Progress }
import ./offices
import ./people { id_of, invited }
import ./replies
import ./statements

// ## What's in an election

pub type Person = ana | bia | caio | davi | eva

pub table Post | terms: Terms {
  president    | Terms { name: "President" }
  treasurer    | Terms { name: "Treasurer" }
  council      | Terms { name: "Fiscal council", seats: 2 }
  chair        | Terms { name: "Chair" }
}

// A candidate, and what they'll write. They have a position, or none, for each statement in order.
pub data Runner {
  person: Person,
  post: Post? = none,
  positions: List<Position?> = [],
  pitch: Pitch? = none,
}

pub data Plan {
  posts: List<Post> = [],
  statements: List<StatementText> = [],
  audiences: List<List<Post>> = [],  // Whom each statement is for. With no posts, that's everyone.

  // The plans below add them out of alphabetical order, so that an unsorted list gets noticed.
  runners: List<Runner> = [],
}

pub const dues = "Dues should rise."
pub const sponsors = "We should refuse proprietary sponsors."
pub const travel = "The conference should travel."
pub const minutes = "Minutes should be public."

// Caio skips the second statement.
pub const no_offices = Plan {
  statements: [dues, sponsors, travel, minutes],
  runners: [
    Runner { person: :caio, positions: [:agree, none, :agree, :agree] },
    Runner {
      person: :ana,
      positions: [:strongly_agree, :agree, :strongly_disagree, :agree],
      pitch: "I pack for Debian.",
    },
    Runner { person: :bia, positions: [:disagree, :strongly_agree, :neutral, :agree] },
  ],
}

// Nobody stands for Treasurer. Bia skips the third statement, and the other gaps weren't asked.
pub const with_offices = Plan {
  posts: [:president, :treasurer, :council],
  statements: [dues, sponsors, travel, minutes],
  audiences: [[], [], [:president], [:treasurer, :council]],
  runners: [
    standing_for(:council, :eva, [:strongly_agree, :disagree, none, :strongly_agree]),
    standing_for(:council, :davi, [:strongly_agree, :agree, none, :strongly_agree]),
    standing_for(:council, :caio, [:agree, :agree, none, :agree]),
    standing_for(:president, :bia, [:disagree, :strongly_agree, none, none]),
    standing_for(:president, :ana, [:strongly_agree, :agree, :strongly_disagree, none]),
  ],
}

pub fn standing_for(post: Post, person: Person, positions: [Position?]) -> Runner {
  Runner { person, post, positions }
}

// ## How far along it is

pub data Race {
  id: Text,
  offices: List<Office>,
  statements: List<Statement>,
  sol: TestClient,
  clients: Map<Person, TestClient>,
}

pub fn drafted(plan: Plan = no_offices) -> Race {
  (sol, _) = invited("sol", :secretary)
  id = sol.send(creating("Board 2027"))
  for post in plan.posts { sol.send(Server.offices.add(id, post.terms)) }
  set_up = sol.send(Server.desk.get(id)).offices
  for index, text in plan.statements {
    office_ids = (plan.audiences.get(index) else []).map(post => id_among(set_up, post))
    sol.send(Server.statements.add(id, Wording { text, office_ids }))
  }

  var clients = Map<Person, TestClient>()
  for runner in plan.runners {
    (client, user_id) = invited(runner.person.name)
    office_id = runner.post.map(post => id_among(set_up, post))
    sol.send(Server.candidates.add(id, user_id, office_id: office_id))
    clients[runner.person] = client
  }

  Race { id, offices: set_up, statements: sol.send(Server.desk.get(id)).statements, sol, clients }
}

fn id_among(set_up: [Office], post: Post) -> Text {
  (set_up.first_where(it => it.terms == post.terms) else panic("it isn't in the plan")).id
}

// Nobody has written anything yet.
pub fn opened(plan: Plan = no_offices) -> Race {
  race = drafted(plan)
  race.open()
  race
}

// The candidates have written what the plan says, with explanations such as "ana's reason 1".
pub fn answered(plan: Plan = no_offices) -> Race {
  race = opened(plan)
  for runner in plan.runners {
    client = race.client(runner.person)
    for index, choice in runner.positions {
      position = choice else continue
      _ = client.send(race.replying(index, position, "{runner.person.name}'s reason {index + 1}"))
    }

    if runner.pitch is some(pitch) {
      _ = client.send(Server.replies.write_pitch(race.id, Edit.of("", pitch)))
    }
  }

  race
}

pub fn published(plan: Plan = no_offices) -> Race {
  race = answered(plan)
  race.publish()
  race
}

// ## What people do in it
// A method that ends in -ing only makes a call, for the scene to send as whoever it likes.

pub fn Race.client(self, person: Person) -> TestClient {
  @clients.get(person) else panic("they aren't in the plan")
}

pub fn Race.office_id(self, post: Post) -> Text { id_among(@offices, post) }

pub fn Race.open(self) { @sol.send(Server.desk.open(@id, seen_desk(@sol, @id))) }
pub fn Race.publish(self) { @sol.send(Server.desk.publish(@id, seen_desk(@sol, @id))) }

pub fn Race.moving(self, person: Person, post: Post) -> ExportCall<()> {
  Server.candidates.move(@id, id_of(@sol, person.name), @office_id(post))
}

// A candidate's first reply to the statement at `index`.
pub fn Race.replying(
  self,
  index: Int,
  position: Position,
  explanation: Explanation,
) -> ExportCall<Reply?> {
  reply = Reply { position, explanation }
  Server.replies.write(@id, @statements[index].id, Edit.of(none, some(reply)))
}

// A member's answer to the statement at `index`.
pub fn Race.answering(self, index: Int, position: Position?) -> ExportCall<()> {
  Server.answers.set_position(@statements[index].id, @id, position)
}

pub fn Race.doubling(self, index: Int, is_double: Bool = true) -> ExportCall<()> {
  Server.answers.set_double(@statements[index].id, @id, is_double)
}

// The call that the page makes for a new election, for a scene that needs a second one.
pub fn creating(title: Title, copy_from: Text? = none) -> ExportCall<Text> {
  Server.desk.create_from_form(Proposal { title, copy_from })
}

pub fn seen_desk(secretary: TestClient, id: Str) -> Seen<Desk> {
  Seen.of(secretary.send(Server.desk.get(id)))
}

pub fn seen_candidate(secretary: TestClient, id: Str, name: Str) -> Seen<Progress> {
  candidates = secretary.send(Server.desk.get(id)).candidates
  Seen.of(candidates.first_where(it => it.name == name) else panic("they aren't standing"))
}

// Returns the words with which a call is refused.
pub fn refusal<T: Owned>(client: TestClient, call: ExportCall<T>) -> Text {
  _ = client.send(call) catch error { return copy error.message }
  "It wasn't refused."
}
