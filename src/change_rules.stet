// The tests behind `State.rules`. Each looks at the rows that one change has touched. There, `was`
// is none for a row that's being added, and `now` is none for one that's being removed.
import server/saved_state { Tx }
import ../share/details { Stage }
import ./roles { Role }
import ./state { State }

// ## Elections

pub fn is_run_by_secretary(before: State, after: State, tx: Tx) -> Bool {
  after.elections.all_changes(before.elections, (_, was, now) => {
    tx.role >= Role.secretary.rank()
      and not (was is some(earlier) and earlier.has_candidate(tx.user_id))
      and not (now is some(later) and later.has_candidate(tx.user_id))
  })
}

pub fn moves_forward(before: State, after: State) -> Bool {
  after.elections.all_changes(before.elections, (_, was, now) => may_move(was?.stage, now?.stage))
}

table may_move(was: Stage?, now: Stage?) -> Bool {
  none              | some(:draft)                           => true
  some(:draft)      | none or some(:draft | :collecting)     => true
  some(:collecting) | none or some(:collecting | :published) => true
  some(:published)  | some(:published)                       => true
  _                 | _                                      => false
}

pub fn statements_stay(before: State, after: State) -> Bool {
  after.elections.all_changes(before.elections, (_, was, now) => {
    (some(earlier), some(later)) = (was, now) else return true
    earlier.stage == :draft or later.statements == earlier.statements
  })
}

pub fn offices_stay(before: State, after: State) -> Bool {
  after.elections.all_changes(before.elections, (_, was, now) => {
    (some(earlier), some(later)) = (was, now) else return true
    earlier.stage == :draft or later.offices == earlier.offices
  })
}

pub fn candidates_stay(before: State, after: State) -> Bool {
  after.elections.all_changes(before.elections, (_, was, now) => {
    (some(earlier), some(later)) = (was, now) else return true
    earlier.stage != :published or later.candidates == earlier.candidates
  })
}

// ## Candidates and roles
// Someone could come to have both by gaining either, so each has a rule. They only judge what's
// gained, since an earlier release may have saved a candidate who holds a role.

pub fn new_candidates_are_members(before: State, after: State, tx: Tx) -> Bool {
  after.elections.all_changes(before.elections, (_, was, now) => {
    later = now else return true
    later.candidates.all(candidate => {
      if was is some(earlier) and earlier.has_candidate(candidate.id) { return true }
      not (tx.members.get(candidate.id) is some(member) and member.role >= Role.secretary.rank())
    })
  })
}

pub fn candidates_get_no_role(after: State, tx: Tx) -> Bool {
  tx.members.new_roles().all(given => {
    given.role < Role.secretary.rank() or after.elections.all().values().all(saved => {
      saved.stage == :published or not saved.has_candidate(given.id)
    })
  })
}

// ## Candidates' replies

pub fn replies_stay(before: State, after: State) -> Bool {
  after.submissions.all_changes(before.submissions, ((election_id, _), _, _) => {
    stage_of(before, election_id) != :published
  })
}

pub fn replies_are_own(before: State, after: State, tx: Tx) -> Bool {
  after.submissions.all_changes(before.submissions, ((election_id, author), _, now) => {
    is_standing = after.elections.get(election_id) is some(saved) and saved.has_candidate(author)

    // A whole submission only goes when its author stops being a candidate.
    row = now else return not is_standing
    author == tx.user_id
      and row.owner == author
      and is_standing
      and stage_of(after, election_id) == :collecting
  })
}

// ## Members' answers

pub fn answers_are_own(before: State, after: State, tx: Tx) -> Bool {
  after.sheets.all_changes(before.sheets, ((_, member), _, now) => {
    member == tx.user_id and (now is none or now?.owner == member)
  })
}

pub fn answers_follow_publication(before: State, after: State) -> Bool {
  after.sheets.all_changes(before.sheets, ((election_id, _), _, now) => {
    now is none or stage_of(before, election_id) == :published
  })
}

fn stage_of(db: State, election_id: Str) -> Stage? { db.elections.get(election_id)?.stage }
