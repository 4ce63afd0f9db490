// What the store holds for one person, for claims to read. These aren't compiled, so no query can
// use them to look inside a row. They don't call access.stet, since they're used to judge it.
import server/private_rows
import ../share/questionnaire { Statement }
import ./election { Election, Sheet, Submission }
import ./state { State }

pub spec fn sheet(db: State, id: Str, member_id: Str) -> Sheet {
  row = db.sheets.row((id, member_id)) else return Sheet {}
  row.read(private_rows.read_as(member_id)) else Sheet {}
}

pub spec fn submission(db: State, id: Str, candidate_id: Str) -> Submission {
  row = db.submissions.row((id, candidate_id)) else return Submission {}
  row.read(private_rows.read_as(candidate_id)) else Submission {}
}

pub spec fn has_statement(db: State, id: Str, statement_id: Str) -> Bool {
  db.elections.row(id) is some(saved) and (any it in saved.statements { it.id == statement_id })
}

// The office that they stand for, if any.
pub spec fn office_of(saved: Election, candidate_id: Str) -> Text? {
  candidate = try saved.candidates.first_where(it => it.id == candidate_id)
  candidate.office_id
}

// It's for everyone, or for this office.
pub spec fn is_for(statement: Statement, office_id: Text?) -> Bool {
  named = statement.wording.office_ids
  named.size == 0 or (any it in named { office_id == it })
}

pub spec fn asked(saved: Election, office_id: Text?) -> List<Statement> {
  saved.statements.filter(it => is_for(it, office_id))
}

pub spec fn is_asked(saved: Election, office_id: Text?, statement_id: Str) -> Bool {
  any it in saved.statements { it.id == statement_id and is_for(it, office_id) }
}

// How many of the statements for this office have a reply.
pub spec fn reply_count(saved: Election, office_id: Text?, written: Submission) -> Int {
  saved.statements.count(it => is_for(it, office_id) and written.replies.has(it.id))
}

// They're a candidate in an election whose replies haven't been published.
pub spec fn is_standing(db: State, member_id: Str) -> Bool {
  any id: Text {
    db.elections.row(id) is some(saved)
      and saved.stage != :published
      and saved.has_candidate(member_id)
  }
}

// They're two candidates in one election, whose replies haven't been published.
pub spec fn are_rivals(db: State, one_id: Str, other_id: Str) -> Bool {
  one_id != other_id
    and (any id: Text {
      db.elections.row(id) is some(saved)
        and saved.stage != :published
        and saved.has_candidate(one_id)
        and saved.has_candidate(other_id)
    })
}

// Nothing differs between the two but this candidate's submission in this election.
pub spec fn differ_only_in_submission(now: State, was: State, id: Str, candidate_id: Str) -> Bool {
  now.submissions.differs_only_at(was.submissions, (id, candidate_id))
    and identical(now, State { ..was, submissions: now.submissions })
}

// Nothing differs between the two but this member's sheet in this election.
pub spec fn differ_only_in_sheet(now: State, was: State, id: Str, member_id: Str) -> Bool {
  now.sheets.differs_only_at(was.sheets, (id, member_id))
    and identical(now, State { ..was, sheets: now.sheets })
}

// Nothing differs between the two but this election, which is now `changed`.
pub spec fn differ_only_in_election(now: State, was: State, id: Str, changed: Election) -> Bool {
  now.elections.row(id) == changed
    and now.elections.differs_only_at(was.elections, id)
    and identical(now, State { ..was, elections: now.elections })
}
