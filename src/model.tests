// Plays generated elections on the real server and on a plain model of NOTES.md. That covers what
// the proofs take on trust: who the caller is, what's sent over the wire, and a restart.
import calls { Edit, ExportCall, Seen }
import server/scenarios { TestClient, kill, start }
import ../share/office { Terms }
import ../share/questionnaire { Answer, Reply, Wording }
import ../share/scale { Position }
import ./answers
import ./board { Race }
import ./candidates
import ./desk
import ./main { play }
import ./matches
import ./offices
import ./people { id_of }
import ./replies { Question }
import ./statements
import ./elections

// All three are candidates, and they answer as members too.
type Person = ana | bia | caio
type Topic = dues | sponsors | travel | minutes
type Post = chair | council
type Audience = everyone | only(Post) | both

type Step =
  | reply(Person, Topic, Position)
  | withdraw(Person, Topic)
  | answer(Person, Topic, Position?)
  | double(Person, Topic, Bool)
  | erase(Person)
  | move(Person, Post)
  | restart

type Steps = List<Step> where it.size <= 16

type Model {
  is_published: Bool = false,
  replies: Map<(Person, Topic), Reply> = Map(),
  answers: Map<(Person, Topic), Answer> = Map(),

  // These are empty if the election has no offices.
  office_ids: List<Text> = [],
  audiences: Map<Topic, Audience> = Map(),
  posts: Map<Person, Post> = Map(),
}

fn Model.topics_for(self, post: Post?) -> List<Topic> {
  Topic.all.filter(topic => not (@audiences.get(topic) is some(:only(other)) and post != other))
}

fn Model.asked(self, candidate: Person) -> List<Topic> { @topics_for(@posts.get(candidate)) }

fn Model.answer(self, member: Person, topic: Topic) -> Answer {
  @answers.get((member, topic)) else Answer {}
}

fn Model.points(self, member: Person, reply: Reply?, topic: Topic) -> Int {
  answer = @answer(member, topic)
  mine = answer.position else return 0
  steps = if reply is some(theirs) { (Int(mine) - Int(theirs.position)).abs() } else { 4 }
  if answer.is_double { steps + steps } else { steps }
}

fn Model.distance(self, member: Person, candidate: Person) -> Int {
  @asked(candidate).sum(topic => @points(member, @replies.get((candidate, topic)), topic))
}

fn Model.against(self, member: Person, candidate: Person) -> Int {
  @asked(candidate).sum(topic => {
    answer = @answer(member, topic)
    mine = answer.position?.name else return 0
    is_against = if @replies.get((candidate, topic))?.position.name is some(theirs) {
      mine != "neutral"
        and theirs != "neutral"
        and mine.contains("disagree") != theirs.contains("disagree")
    } else {
      mine.starts_with("strongly")
    }

    if not is_against { 0 } else if answer.is_double { 2 } else { 1 }
  })
}

fn Model.ranking(self, race: Race, member: Person, post: Post?) -> List<Text> {
  rivals = Person.all.filter(it => @posts.get(it) == post)
  out_of = @topics_for(post).sum(topic => @points(member, none, topic))
  if out_of == 0 { return [] }
  rivals.sorted_by(it => (@distance(member, it), @against(member, it), it.name)).map(candidate => {
    (distance, against) = (@distance(member, candidate), @against(member, candidate))
    closer = rivals.count(it => @distance(member, it) < distance)
    less_against =
      rivals.count(it => @distance(member, it) == distance and @against(member, it) < against)
    place = 1 + closer + less_against
    percent = 100 - (100 * distance).ceil_div(out_of)
    worst_first = @topics_for(post).sorted_by(topic => {
      reply = @replies.get((candidate, topic))
      (-@points(member, reply, topic), reply is none, Int(topic))
    })

    biggest = if distance == 0 { "" } else { "{race.statements[Int(worst_first[0])].wording.text}" }
    real = worst_first.first_where(topic => {
      reply = @replies.get((candidate, topic))
      reply is not none and @points(member, reply, topic) > 0
    })

    is_skip = not @replies.has((candidate, worst_first[0]))
    also = if is_skip and real is some(topic) {
      "{race.statements[Int(topic)].wording.text}"
    } else {
      ""
    }

    "{place} {candidate.name} {distance}/{out_of} {percent}% {against} {biggest} | {also}"
  })
}

fn client_of(race: Race, person: Person) -> TestClient {
  race.client(board.Person.from_name(person.name) else panic("all three are in the plan"))
}

fn is_accepted<T: Owned>(race: Race, person: Person, call: ExportCall<T>) -> Bool {
  status = client_of(race, person).post_call(call).status()
  expect status < 500
  status == 200
}

fn Model.take_step(edit self, race: Race, step: Step) {
  match step {
    :reply(person, topic, position) => {
      reply = Reply { position, explanation: "{person.name} on {topic.name}" }
      change = Edit.of(@replies.get((person, topic)), some(reply))
      call = Server.replies.write(race.id, race.statements[Int(topic)].id, change)
      may_write = not @is_published and @asked(person).has(topic)
      expect is_accepted(race, person, call) == may_write
      if may_write { @replies[(person, topic)] = reply }
    }
    :withdraw(person, topic) => {
      seen = Question {
        statement: race.statements[Int(topic)],
        reply: @replies.get((person, topic)),
      }

      call = Server.replies.withdraw(race.id, Seen.of(seen))
      is_set_aside = @replies.has((person, topic)) and not @asked(person).has(topic)
      may_withdraw = not @is_published and not is_set_aside
      expect is_accepted(race, person, call) == may_withdraw
      if may_withdraw { _ = @replies.swap_remove((person, topic)) }
    }
    :answer(person, topic, position) => {
      expect is_accepted(race, person, race.answering(Int(topic), position)) == @is_published
      if @is_published {
        @answers.get_or_insert((person, topic), Answer {}).position = position
      }
    }
    :double(person, topic, is_double) => {
      call = Server.answers.set_double(race.statements[Int(topic)].id, race.id, is_double)
      expect is_accepted(race, person, call) == @is_published
      if @is_published {
        @answers.get_or_insert((person, topic), Answer {}).is_double = is_double
      }
    }
    :erase(person) => {
      expect is_accepted(race, person, Server.answers.erase(race.id))
      @answers.retain(((member, _), _) => member != person)
    }
    :move(person, post) => {
      office_id = @office_ids.get(Int(post)) else "none"
      call = Server.candidates.move(race.id, id_of(race.sol, person.name), office_id)
      may_move = not @is_published and not @office_ids.is_empty()
      status = race.sol.post_call(call).status()
      expect status < 500 and (status == 200) == may_move
      if may_move { @posts[person] = post }
    }
    :restart => {
      kill()
      start([])
    }
  }
}

fn Model.compare(self, race: Race, person: Person) {
  client = client_of(race, person)
  written = @asked(person).map(topic => @replies.get((person, topic)))
  mine = client.send(Server.replies.mine(race.id))
  expect mine.questions.map(it => it.reply) == written
  expect mine.set_aside.filter_map(it => it.reply)
    == Topic.all
      .filter(topic => not @asked(person).has(topic))
      .filter_map(topic => @replies.get((person, topic)))

  counts = (written.count(it => it is not none), written.size)
  progress = copy race.sol.send(Server.desk.get(race.id)).candidates[Int(person)]
  overview = client.send(Server.elections.overview(race.id))
  expect (progress.reply_count, progress.asked_count) == counts
  expect (overview.reply_count, overview.asked_count) == counts
  if not @is_published { return }

  expect client.send(Server.answers.mine(race.id)).map(it => it.answer)
    == Topic.all.map(topic => @answer(person, topic))
  expect client.send(Server.matches.by_statement(race.id))
      .map(debate => debate.stances.map(it => it.reply))
    == Topic.all.map(topic => {
      Person.all.filter(it => @asked(it).has(topic)).map(it => @replies.get((it, topic)))
    })

  rankings = client.send(Server.matches.mine(race.id)).lists.map(list => list.matches.map(it => {
    score = "{it.score.distance}/{it.score.out_of} {it.score.percent()}%"
    biggest = it.biggest_disagreement?.statement.wording.text else ""
    also = it.answered_disagreement?.statement.wording.text else ""
    "{it.place} {it.candidate.name} {score} {it.against_count} {biggest} | {also}"
  }))

  posts: List<Post?> = if @office_ids.is_empty() { [none] } else { [:chair, :council] }
  expect rankings == posts.map(post => @ranking(race, person, post))
}

// Few random steps would fill a questionnaire, so each election starts from generated ones.
data Story {
  first_replies: [Position?; 12],
  before: Steps,
  first_answers: [Position?; 4],
  after: Steps,
}

fn Model.follow(edit self, race: Race, story: Story, moves: [Step] = []) {
  for index, choice in story.first_replies {
    position = choice else continue
    @take_step(race, :reply(Person.all[index / 4], Topic.all[index % 4], position))
  }

  for step in moves { @take_step(race, step) }
  for step in story.before { @take_step(race, step) }
  for person in Person.all { @compare(race, person) }

  race.publish()
  @is_published = true
  for index, position in story.first_answers {
    @take_step(race, :answer(:ana, Topic.all[index], position))
  }

  for step in story.after { @take_step(race, step) }
  for person in Person.all { @compare(race, person) }
}

test "the server agrees with a plain model of an election" (story: Story) with scenarios {
  set_time_limit(5m)
  play(() => {
    var model = Model {}
    model.follow(board.opened(), story)
  })
}

fn Model.set_up_offices(edit self, race: Race, audiences: [Audience]) {
  for post in Post.all {
    race.sol.send(Server.offices.add(race.id, Terms { name: post.name }))
  }

  @office_ids = race.sol.send(Server.desk.get(race.id)).offices.map(it => it.id)
  for index, audience in audiences {
    office_ids: List<Text> = match audience {
      :everyone => []
      :only(post) => [@office_ids[Int(post)]]
      :both => @office_ids
    }

    was = race.statements[index]
    change = Edit.of(was.wording, Wording { ..was.wording, office_ids })
    _ = race.sol.send(Server.statements.reword(race.id, was.id, change))
    @audiences[Topic.all[index]] = audience
  }
}

// Each candidate's post is drawn twice, so that many are moved after they've replied.
test "the server agrees with a plain model of an election with offices" (
  audiences: [Audience; 4],
  first_posts: [Post; 3],
  later_posts: [Post; 3],
  story: Story,
) with scenarios {
  set_time_limit(5m)
  play(() => {
    var race = board.drafted(), model = Model {}
    model.set_up_offices(race, audiences)
    for index, post in first_posts { model.take_step(race, :move(Person.all[index], post)) }
    seen = board.seen_desk(race.sol, race.id)
    is_ready = Post.all.all(post => not model.topics_for(post).is_empty())
    expect (race.sol.post_call(Server.desk.open(race.id, seen)).status() == 200) == is_ready
    if not is_ready { return }

    race.statements = seen.value.statements
    moves = Person.all.map(it => Step.move(it, later_posts[Int(it)]))
    model.follow(race, story, moves: moves)
  })
}
