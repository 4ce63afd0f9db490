// Plays generated elections on the real server and on a plain model of NOTES.md. That covers what
// the proofs take on trust: who the caller is, what's sent over the wire, and a restart.
import calls { Edit, ExportCall, Seen }
import server/scenarios { TestClient, kill, start }
import ../share/questionnaire { Answer, Reply }
import ../share/scale { Position }
import ./answers
import ./board { Race }
import ./main { play }
import ./matches
import ./replies { Question }

// All three are candidates, and they answer as members too.
type Person = ana | bia | caio
type Topic = dues | sponsors | travel | minutes

type Step =
  | reply(Person, Topic, Position)
  | withdraw(Person, Topic)
  | answer(Person, Topic, Position?)
  | double(Person, Topic, Bool)
  | erase(Person)
  | restart

type Steps = List<Step> where it.size <= 16

type Model {
  is_published: Bool = false,
  replies: Map<(Person, Topic), Reply> = Map(),
  answers: Map<(Person, Topic), Answer> = Map(),
}

fn Model.answer(self, member: Person, topic: Topic) -> Answer {
  @answers.get((member, topic)) else Answer {}
}

fn Model.points(self, member: Person, reply: Reply?, topic: Topic) -> Int {
  answer = @answer(member, topic)
  mine = answer.position else return 0
  steps = if reply is some(theirs) { (Int(mine) - Int(theirs.position)).abs() } else { 4 }
  if answer.is_double { steps + steps } else { steps }
}

fn Model.distance(self, member: Person, candidate: Person) -> Int {
  Topic.all.sum(topic => @points(member, @replies.get((candidate, topic)), topic))
}

fn Model.ranking(self, race: Race, member: Person) -> List<Text> {
  out_of = Topic.all.sum(topic => @points(member, none, topic))
  if out_of == 0 { return [] }
  Person.all.sorted_by(it => (@distance(member, it), it.name)).map(candidate => {
    distance = @distance(member, candidate)
    place = 1 + Person.all.count(rival => @distance(member, rival) < distance)
    percent = 100 - (100 * distance).ceil_div(out_of)
    worst_first = Topic.all.sorted_by(topic => {
      reply = @replies.get((candidate, topic))
      (-@points(member, reply, topic), reply is none, Int(topic))
    })

    biggest = if distance == 0 { "" } else { "{race.statements[Int(worst_first[0])].wording.text}" }
    real = worst_first.first_where(topic => {
      reply = @replies.get((candidate, topic))
      reply is not none and @points(member, reply, topic) > 0
    })

    is_skip = not @replies.has((candidate, worst_first[0]))
    also = if is_skip and real is some(topic) {
      "{race.statements[Int(topic)].wording.text}"
    } else {
      ""
    }

    "{place} {candidate.name} {distance}/{out_of} {percent}% {biggest} | {also}"
  })
}

fn client_of(race: Race, person: Person) -> TestClient {
  match person {
    :ana => race.ana
    :bia => race.bia
    :caio => race.caio
  }
}

fn is_accepted<T: Owned>(race: Race, person: Person, call: ExportCall<T>) -> Bool {
  status = client_of(race, person).post_call(call).status()
  expect status < 500
  status == 200
}

fn Model.take_step(edit self, race: Race, step: Step) {
  match step {
    :reply(person, topic, position) => {
      reply = Reply { position, explanation: "{person.name} on {topic.name}" }
      change = Edit.of(@replies.get((person, topic)), some(reply))
      call = Server.replies.write(race.id, race.statements[Int(topic)].id, change)
      expect is_accepted(race, person, call) == not @is_published
      if not @is_published { @replies[(person, topic)] = reply }
    }
    :withdraw(person, topic) => {
      seen = Question {
        statement: race.statements[Int(topic)],
        reply: @replies.get((person, topic)),
      }

      call = Server.replies.withdraw(race.id, Seen.of(seen))
      expect is_accepted(race, person, call) == not @is_published
      if not @is_published { _ = @replies.swap_remove((person, topic)) }
    }
    :answer(person, topic, position) => {
      expect is_accepted(race, person, race.answering(Int(topic), position)) == @is_published
      if @is_published {
        @answers.get_or_insert((person, topic), Answer {}).position = position
      }
    }
    :double(person, topic, is_double) => {
      call = Server.answers.set_double(race.statements[Int(topic)].id, race.id, is_double)
      expect is_accepted(race, person, call) == @is_published
      if @is_published {
        @answers.get_or_insert((person, topic), Answer {}).is_double = is_double
      }
    }
    :erase(person) => {
      expect is_accepted(race, person, Server.answers.erase(race.id))
      @answers.retain(((member, _), _) => member != person)
    }
    :restart => {
      kill()
      start([])
    }
  }
}

fn Model.compare(self, race: Race, person: Person) {
  client = client_of(race, person)
  expect client.send(Server.replies.mine(race.id)).questions.map(it => it.reply)
    == Topic.all.map(topic => @replies.get((person, topic)))
  if not @is_published { return }

  expect client.send(Server.answers.mine(race.id)).map(it => it.answer)
    == Topic.all.map(topic => @answer(person, topic))
  ranking = client.send(Server.matches.mine(race.id)).lists[0].matches.map(it => {
    score = "{it.score.distance}/{it.score.out_of} {it.score.percent()}%"
    biggest = it.biggest_disagreement?.statement.wording.text else ""
    also = it.answered_disagreement?.statement.wording.text else ""
    "{it.place} {it.candidate.name} {score} {biggest} | {also}"
  })

  expect ranking == @ranking(race, person)
}

// Few random steps would fill a questionnaire, so each election starts from generated ones.
test "the server agrees with a plain model of an election" (
  first_replies: [Position?; 12],
  before: Steps,
  first_answers: [Position?; 4],
  after: Steps,
) with scenarios {
  set_time_limit(5m)
  play(() => {
    race = board.opened()
    var model = Model {}
    for index, choice in first_replies {
      position = choice else continue
      model.take_step(race, :reply(Person.all[index / 4], Topic.all[index % 4], position))
    }

    for step in before { model.take_step(race, step) }
    for person in Person.all { model.compare(race, person) }

    race.publish()
    model.is_published = true
    for index, position in first_answers {
      model.take_step(race, :answer(:ana, Topic.all[index], position))
    }

    for step in after { model.take_step(race, step) }
    for person in Person.all { model.compare(race, person) }
  })
}
