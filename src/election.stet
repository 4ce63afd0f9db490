// An election, and what people write for it, as they're saved.
import calls
import extra/text_order
import ../share/details { Details, Stage }
import ../share/office { Office }
import ../share/questionnaire { Answer, Pitch, Reply, Statement }
import ./rows

// `id` is their account's. The name is a copy, so that a published election never changes.
pub data Candidate { key id: Text, name: Text, office_id: Text? = none }

// Only offices that it has are named. Once it's open, it has a statement, each office is asked
// something, and where there are offices, each candidate has one.
pub data Election {
  details: Details,
  stage: Stage = :draft,
  statements: List<Statement> = [],
  candidates: List<Candidate> = [],
  offices: List<Office> = [],
  move_count: Int = 0,  // So that an open question notices a move, even one that's undone.
}
  where (@stage == :draft or not @statements.is_empty())
    and @statements.all(it => it.wording.office_ids.all(id => is_among(@offices, id)))
    and (@stage == :draft or @offices.all(it => is_asked_something(it, @statements)))
    and @candidates.all(it => {
      office_id = it.office_id else return @stage == :draft or @offices.is_empty()
      is_among(@offices, office_id)
    })

fn is_among(offices: [Office], office_id: Str) -> Bool { offices.any(it => it.id == office_id) }

pub fn is_asked_something(office: Office, statements: [Statement]) -> Bool {
  statements.any(it => it.wording.is_for(office.id))
}

pub fn Election.has_candidate(self, user_id: Str) -> Bool {
  // The rules and the code both call this, so only this claim would notice a mistake in it.
  claim result == (any candidate in @candidates { candidate.id == user_id })

  @candidates.any(candidate => candidate.id == user_id)
}

// None if they have no office, or aren't standing.
pub fn Election.office_of(self, user_id: Str) -> Text? {
  @candidates.first_where(it => it.id == user_id)?.office_id
}

pub fn Election.office(self, office_id: Text?) -> Office? {
  @offices.first_where(it => it.id == office_id)
}

// The statements for a candidate who has this office, in order.
pub fn Election.asked_of(self, office_id: Text?) -> List<Statement> {
  claim identical(result, rows.asked(self, office_id))

  @statements.filter(it => it.wording.is_for(office_id))
}

pub fn Election.is_asked(self, statement_id: Str, office_id: Text?) -> Bool {
  @statements.any(it => it.id == statement_id and it.wording.is_for(office_id))
}

pub fn Election.asked_count(self, office_id: Text?) -> Int {
  claim result == rows.asked(self, office_id).size

  @statements.count(it => it.wording.is_for(office_id))
}

pub fn Election.check_has_statement(self, statement_id: Str) {
  if not @statements.any(statement => statement.id == statement_id) {
    fail calls.not_found("That statement isn't in this election.")
  }
}

pub fn Election.index_of_office(self, office_id: Str) -> Size {
  @offices.find_where(it => it.id == office_id)
    else fail calls.invalid("That office has been removed.")
}

pub fn Election.index_of_candidate(self, candidate_id: Str) -> Size {
  @candidates.find_where(it => it.id == candidate_id)
    else fail calls.not_found("That person isn't a candidate in this election.")
}

pub fn Election.check_has_office(self, office_id: Str) { _ = @index_of_office(office_id) }

// One office's candidates, and the statements that they're asked. With no offices, an election is
// a single contest.
pub data Contest { statements: List<Statement>, candidates: List<Candidate> }

pub fn Election.contest(self, office_id: Text?) -> Contest {
  Contest {
    statements: @asked_of(office_id),
    candidates: @candidates.filter(it => it.office_id == office_id),
  }
}

pub fn by_name(candidates: [Candidate]) -> List<Candidate> {
  claim is_permutation(result, candidates)
  claim every later in 0..result.size {
    every earlier in 0..later {
      text_order.sort_key(result[earlier].name) <= text_order.sort_key(result[later].name)
    }
  }

  var sorted: List<Candidate> = copy candidates
  text_order.sort_by(edit sorted, candidate => candidate.name)
  sorted
}

pub fn needs_an_office(candidate: Candidate) -> calls.CallError {
  calls.invalid(`Choose an office for {candidate} first.`).with_value("candidate", candidate.name)
}

// All that one candidate has written. The replies are by statement id, and a skip has none. A
// move leaves them all here, so those that are set aside are among them.
pub data Submission { pitch: Pitch = "", replies: Map<Text, Reply> = Map() }

pub fn Submission.reply_count(self, saved: Election, office_id: Text?) -> Int {
  saved.statements.count(it => it.wording.is_for(office_id) and @replies.has(it.id))
}

// One member's answers, by statement id.
pub data Sheet { answers: Map<Text, Answer> = Map() }

pub fn Sheet.answer_count(self) -> Int {
  @answers.count((_, answer) => answer.position is not none)
}
