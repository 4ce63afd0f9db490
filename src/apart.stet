// The proof that one office's list owes nothing to the other offices, in what a member is sent.
import server/backend { User }
import ../share/office { Office }
import ./election { Contest }
import ./match_rules
import ./matches
import ./rows
import ./state { State }

// In both stores, the member and these candidates have said the same about these statements.
spec fn agree_on(contest: Contest, one: State, other: State, id: Str, member_id: Str) -> Bool {
  every statement in contest.statements {
    rows.sheet(one, id, member_id).answers.get(statement.id)
        == rows.sheet(other, id, member_id).answers.get(statement.id)
      and (every it in contest.candidates {
        rows.submission(one, id, it.id).replies.get(statement.id)
          == rows.submission(other, id, it.id).replies.get(statement.id)
      })
  }
}

// Anything else may differ: the other offices, their candidates and statements, the member's
// answers to those, and the replies that are set aside.
pub proof fn offices_stay_apart(one: State, other: State, user: User, id: Text, office_id: Text) {
  require one.elections.row(id) is some(first)
    and other.elections.row(id) is some(second)
    and match_rules.contest_for(first, office_id) == match_rules.contest_for(second, office_id)
    and agree_on(match_rules.contest_for(first, office_id), one, other, id, user.id)
  claim if matches.mine(user, one, id) returns before {
    if matches.mine(user, other, id) returns after {
      every was in before.lists {
        every now in after.lists {
          if was.office?.id == office_id and now.office?.id == office_id {
            now.matches == was.matches
          }
        }
      }
    }
  }

  if one.elections.row(id) is some(saved) {
    lists_agree(one, other, id, user.id, match_rules.contest_for(saved, office_id))
  }
}

pub proof fn lists_agree(one: State, other: State, id: Str, member_id: Str, contest: Contest) {
  require agree_on(contest, one, other, id, member_id)

  spec first = rows.sheet(one, id, member_id)
  spec second = rows.sheet(other, id, member_id)
  claim match_rules.has_answered(contest, first) == match_rules.has_answered(contest, second)
  claim identical(
    matches.contenders_in(one, id, contest, first),
    matches.contenders_in(other, id, contest, second),
  )

  prove every candidate in contest.candidates {
    contest.statements.map(
      it => match_rules.side_by_side(it, first, rows.submission(one, id, candidate.id))
    )
      == contest.statements.map(
        it => match_rules.side_by_side(it, second, rows.submission(other, id, candidate.id))
      )
  }
}

// ## For the proofs of secrecy

// The two stores have the same election, the same answers from this member, and the same published
// introductions and replies to what was asked.
spec fn look_alike(one: State, other: State, id: Str, member_id: Str) -> Bool {
  identical(one.elections.row(id), other.elections.row(id))
    and identical(rows.sheet(one, id, member_id), rows.sheet(other, id, member_id))
    and (if one.elections.row(id) is some(saved) and saved.stage == :published {
      every candidate in saved.candidates {
        (first, second) =
          (rows.submission(one, id, candidate.id), rows.submission(other, id, candidate.id))
        first.pitch == second.pitch
          and (every it in saved.statements {
            not rows.is_for(it, candidate.office_id)
              or first.replies.get(it.id) == second.replies.get(it.id)
          })
      }
    })
}

pub proof fn rankings_agree(one: State, other: State, user: User, id: Text) {
  require look_alike(one, other, id, user.id)
  claim if matches.mine(user, one, id) returns before {
    if matches.mine(user, other, id) returns after { before == after }
  }

  if one.elections.row(id) is some(stored) and stored.stage == :published {
    sheet = rows.sheet(one, id, user.id)
    prove every office: Office? {
      contest = match_rules.contest_for(stored, office?.id)
      matches.list_in(one, id, contest, sheet, office)
        == matches.list_in(other, id, contest, sheet, office)
    } by {
      lists_agree(one, other, id, user.id, match_rules.contest_for(stored, office?.id))
    }
  }
}

pub proof fn debates_agree(one: State, other: State, user: User, id: Text) {
  require look_alike(one, other, id, user.id)
  claim if matches.by_statement(user, one, id) returns before {
    if matches.by_statement(user, other, id) returns after { before == after }
  }

  if one.elections.row(id) is some(stored) {
    prove every it in stored.statements {
      matches.stances_in(one, id, stored, it) == matches.stances_in(other, id, stored, it)
    }
  }
}

pub proof fn platforms_agree(one: State, other: State, user: User, id: Text, candidate_id: Text) {
  require look_alike(one, other, id, user.id)
  claim if matches.with_candidate(user, one, id, candidate_id) returns before {
    if matches.with_candidate(user, other, id, candidate_id) returns after { before == after }
  }
}
