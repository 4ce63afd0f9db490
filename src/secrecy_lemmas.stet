// Steps in the proofs of secrecy.stet. Each query in matches.stet sends the same from two stores
// that look alike to the member.
import server/backend { User }
import ../share/office { Office }
import ./apart
import ./match_reads { list_in, stances_in }
import ./match_rules
import ./matches
import ./rows
import ./state { State }

// The two stores have the same election, the same answers from this member, and the same published
// introductions and replies to what was asked.
spec fn look_alike(one: State, other: State, id: Str, member_id: Str) -> Bool {
  identical(one.elections.row(id), other.elections.row(id))
    and identical(rows.sheet(one, id, member_id), rows.sheet(other, id, member_id))
    and (if one.elections.row(id) is some(saved) and saved.stage == :published {
      every candidate in saved.candidates {
        (first, second) =
          (rows.submission(one, id, candidate.id), rows.submission(other, id, candidate.id))
        first.pitch == second.pitch
          and (every it in saved.statements {
            not rows.is_for(it, candidate.office_id)
              or first.replies.get(it.id) == second.replies.get(it.id)
          })
      }
    })
}

pub proof fn rankings_agree(one: State, other: State, user: User, id: Text) {
  require look_alike(one, other, id, user.id)
  claim if matches.mine(user, one, id) returns before {
    if matches.mine(user, other, id) returns after { before == after }
  }

  if one.elections.row(id) is some(stored) and stored.stage == :published {
    sheet = rows.sheet(one, id, user.id)
    prove every office: Office? {
      contest = match_rules.contest_for(stored, office?.id)
      list_in(one, id, contest, sheet, office) == list_in(other, id, contest, sheet, office)
    } by {
      apart.lists_agree(one, other, id, user.id, match_rules.contest_for(stored, office?.id))
    }
  }
}

pub proof fn debates_agree(one: State, other: State, user: User, id: Text) {
  require look_alike(one, other, id, user.id)
  claim if matches.by_statement(user, one, id) returns before {
    if matches.by_statement(user, other, id) returns after { before == after }
  }

  if one.elections.row(id) is some(stored) {
    prove every it in stored.statements {
      stances_in(one, id, stored, it) == stances_in(other, id, stored, it)
    }
  }
}

pub proof fn platforms_agree(one: State, other: State, user: User, id: Text, candidate_id: Text) {
  require look_alike(one, other, id, user.id)
  claim if matches.with_candidate(user, one, id, candidate_id) returns before {
    if matches.with_candidate(user, other, id, candidate_id) returns after { before == after }
  }
}
