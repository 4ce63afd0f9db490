// These tests break each rule in `State.rules` on purpose. The mutations never do, so nothing else
// would notice if a rule were weakened or removed.
import ../share/details { Details, Stage }

fn election_at(stage: Stage) -> Election {
  Election { details: Details { title: "Board 2027" }, stage }
}

// Returns the rule that this edit breaks, or "". It starts from a State whose one election, "e", is
// at `stage`. Sol is a secretary, and everyone else is a member.
fn broken_rule(user_id: Str, stage: Stage, make_edit: fn(edit State)) -> Text {
  var before = State {}
  before.elections.insert("e", election_at(stage))
  role = if user_id == "sol" { Role.secretary } else { Role.member }
  var after = copy before, tx = saved_state.fake_tx(user_id, Moment.epoch(), role.rank())
  make_edit(edit after)
  saved_state.run_rules(before, after, edit tx)
  if tx.broken_rule is some(rule) { "{rule.text()}" } else { "" }
}

test "only a secretary can set someone else's name" {
  expect broken_rule(each("ana", "sol"), :draft, db => db.names.put("ana", "Ana")) == ""
  expect broken_rule("bia", :draft, db => db.names.put("ana", "Ana"))
    == "only a secretary can set someone else's name"
}

test "only a secretary runs an election" {
  rule = "only a secretary runs an election"
  expect broken_rule("sol", :draft, db => db.elections.put("new", election_at(:draft))) == ""
  expect broken_rule("mel", :draft, db => db.elections.put("new", election_at(:draft))) == rule
  expect broken_rule("mel", :draft, db => db.elections.remove("e")) == rule
}
