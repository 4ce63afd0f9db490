// What the store holds for one person, for claims to read. These aren't compiled, so no query can
// use them to look inside a row. They don't call access.stet, since they're used to judge it.
import server/private_rows
import ./election { Sheet, Submission }
import ./state { State }

pub spec fn sheet(db: State, id: Str, member_id: Str) -> Sheet {
  row = db.sheets.row((id, member_id)) else return Sheet {}
  row.read(private_rows.read_as(member_id)) else Sheet {}
}

pub spec fn submission(db: State, id: Str, candidate_id: Str) -> Submission {
  row = db.submissions.row((id, candidate_id)) else return Submission {}
  row.read(private_rows.read_as(row.owner)) else Submission {}
}
