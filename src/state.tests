// These tests break each rule in `State.rules` on purpose. The mutations never do, so nothing else
// would notice if a rule were weakened or removed.
import ../share/details { Details, Stage }
import ../share/office { Office, Terms }
import ../share/questionnaire { Answer, Statement, Wording }
import ./election { Candidate }

fn election_at(stage: Stage) -> Election {
  Election {
    details: Details { title: "Board 2027" },
    stage,
    statements: [Statement { id: "s", wording: Wording { text: "Dues should rise." } }],
    candidates: ["ana", "bia", "sam"].map(id => Candidate { id, name: id, office_id: "chair" }),
    offices: ["chair", "clerk"].map(id => Office { id, terms: Terms { name: id } }),
  }
}

fn submission_by(author: Str, pitch: Literal = "Changed") -> Private<Submission> {
  Private(author, Submission { pitch })
}

fn sheet_by(member: Str, is_double: Bool = true) -> Private<Sheet> {
  Private(member, Sheet { answers: Map.of(["s"], id => (Text(id), Answer { is_double })) })
}

// Returns the rule that this edit breaks, or "". It starts from one election, "e", which is at
// `stage`, and in which Ana has a submission and Mel has a sheet. Sol and Sam are secretaries, and
// Ana, Bia and Sam are standing.
fn broken_rule(user_id: Str, stage: Stage, make_edit: fn(edit State)) -> Text {
  var before = State {}
  before.elections.insert("e", election_at(stage))
  before.submissions.insert(("e", "ana"), submission_by("ana", "Hello"))
  before.sheets.insert(("e", "mel"), sheet_by("mel", is_double: false))
  role = if user_id is "sol" | "sam" { Role.secretary } else { Role.member }
  var after = copy before, tx = saved_state.fake_tx(user_id, Moment.epoch(), role.rank())
  make_edit(edit after)
  saved_state.run_rules(before, after, edit tx)
  if tx.broken_rule is some(rule) { "{rule.text()}" } else { "" }
}

fn broken_by_editing(user_id: Str, stage: Stage, make_edit: fn(edit Election)) -> Text {
  var edited = election_at(stage)
  make_edit(edit edited)
  broken_rule(user_id, stage, db => db.elections.put("e", edited))
}

test "only a secretary can set someone else's name" {
  expect broken_rule(each("ana", "sol"), :draft, db => db.names.put("ana", "Ana")) == ""
  expect broken_rule("bia", :draft, db => db.names.put("ana", "Ana"))
    == "only a secretary can set someone else's name"
}

test "only a secretary who isn't standing runs an election" {
  rule = "only a secretary who isn't standing runs an election"
  expect broken_rule("sol", :draft, db => db.elections.put("new", election_at(:draft))) == ""
  expect broken_rule("mel", :draft, db => db.elections.put("new", election_at(:draft))) == rule
  expect broken_rule(each("mel", "sam"), :draft, db => db.elections.remove("e")) == rule
  expect broken_by_editing("sam", :collecting, it => { it.stage = :published }) == rule
  expect broken_by_editing("sam", :draft, it => it.candidates.clear()) == rule
  sol = Candidate { id: "sol", name: "Sol", office_id: "chair" }
  expect broken_by_editing("sol", :draft, it => it.candidates.push(sol)) == rule
}

test "an election only moves forward, a step at a time" {
  rule = "an election only moves forward"
  (was, now) = (each(Stage.all), each(Stage.all))
  expected = if Int(now) - Int(was) is 0 | 1 { "" } else { rule }
  expect broken_by_editing("sol", was, it => { it.stage = now }) == expected
  expect broken_rule("sol", :draft, db => db.elections.put("new", election_at(:collecting))) == rule
  expect broken_rule("sol", :collecting, db => db.elections.remove("e")) == ""
  expect broken_rule("sol", :published, db => db.elections.remove("e")) == rule
}

test "statements don't change once they can be answered" {
  stage = each(Stage.all)
  expect broken_by_editing("sol", stage, it => { it.statements[0].wording.text = "Dues must go." })
    == if stage == :draft { "" } else { "statements don't change once they can be answered" }
}

test "offices don't change once an election is open" {
  stage = each(Stage.all)
  expected = if stage == :draft { "" } else { "offices don't change once an election is open" }
  expect broken_by_editing("sol", stage, it => { it.offices[0].terms.seats = 2 }) == expected
  expect broken_by_editing("sol", stage, it => it.offices.reverse()) == expected
}

test "candidates don't change after publication" {
  stage = each(Stage.all)
  expected = if stage == :published { "candidates don't change after publication" } else { "" }
  expect broken_by_editing("sol", stage, it => { _ = it.candidates.pop() }) == expected
  expect broken_by_editing("sol", stage, it => { it.candidates[0].office_id = "clerk" }) == expected
}

// Returns the rule that's broken by a change that gives Mel a role, and after which she's standing.
fn broken_by_role(role: Role, stage: Stage, was_standing: Bool) -> Text {
  var tx = saved_state.fake_tx("ada", Moment.epoch(), Role.admin.rank())
  mel = members.add_account(edit tx, "mel", members.no_password(), database)
  members.set_role(edit tx, mel.id, role.rank(), members.allowed_by_app(), database)
  with_mel = Election {
    ..election_at(stage),
    candidates: [Candidate { id: mel.id, name: "Mel", office_id: "chair" }],
  }

  var before = State {}, after = State {}
  before.elections.insert("e", if was_standing { with_mel } else { election_at(stage) })
  after.elections.insert("e", with_mel)
  saved_state.run_rules(before, after, edit tx)
  if tx.broken_rule is some(rule) { "{rule.text()}" } else { "" }
}

test "a secretary or an admin isn't made a candidate" {
  stage = each(Stage.draft, Stage.collecting)
  expect broken_by_role(:member, stage, false) == ""
  expect broken_by_role(each(Role.secretary, Role.admin), stage, false)
    == "a secretary or an admin isn't made a candidate"
}

test "a candidate is given no role before publication" {
  (role, stage) = (each(Role.all), each(Stage.all))
  is_allowed = role == :member or stage == :published
  expect broken_by_role(role, stage, true)
    == if is_allowed { "" } else { "a candidate is given no role before publication" }
}

test "replies don't change after publication" {
  rule = "replies don't change after publication"
  who = each("ana", "bia")
  expect broken_rule(who, :published, db => db.submissions.put(("e", who), submission_by(who)))
    == rule
  expect broken_rule("sol", :published, db => db.submissions.remove(("e", "ana"))) == rule
}

test "only a candidate writes their replies, while they're collected" {
  rule = "only a candidate writes their replies, while they're collected"
  anas: (Text, Text) = ("e", "ana")
  mels: (Text, Text) = ("e", "mel")
  expect broken_rule("ana", :collecting, db => db.submissions.put(anas, submission_by("ana"))) == ""
  expect broken_rule("ana", :draft, db => db.submissions.put(anas, submission_by("ana"))) == rule
  expect broken_rule("ana", :collecting, db => db.submissions.put(anas, submission_by("bia")))
    == rule
  expect broken_rule("mel", :collecting, db => db.submissions.put(mels, submission_by("mel")))
    == rule

  other = each("bia", "sol")
  expect broken_rule(other, :collecting, db => db.submissions.put(anas, submission_by("ana")))
    == rule
  expect broken_rule(other, :collecting, db => db.submissions.remove(anas)) == rule
}

test "only a member changes their answers, and only after publication" {
  rule = "only a member changes their answers"
  mels: (Text, Text) = ("e", "mel")
  expect broken_rule("mel", :published, db => db.sheets.put(mels, sheet_by("mel"))) == ""
  expect broken_rule("mel", :published, db => db.sheets.remove(mels)) == ""
  expect broken_rule("mel", :published, db => db.sheets.put(mels, sheet_by("sol"))) == rule
  expect broken_rule("sol", :published, db => db.sheets.put(mels, sheet_by("mel"))) == rule
  expect broken_rule("sol", :published, db => db.sheets.remove(mels)) == rule
  expect broken_rule("mel", :collecting, db => db.sheets.put(mels, sheet_by("mel")))
    == "members answer only after publication"
}
