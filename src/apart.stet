// The proof that one office's list owes nothing to the other offices, in what a member is sent.
import server/backend { User }
import ./election { Contest }
import ./match_reads { contenders_in }
import ./match_rules
import ./matches
import ./rows
import ./state { State }

// In both stores, the member and these candidates have said the same about these statements.
spec fn agree_on(contest: Contest, one: State, other: State, id: Str, member_id: Str) -> Bool {
  every statement in contest.statements {
    rows.sheet(one, id, member_id).answers.get(statement.id)
        == rows.sheet(other, id, member_id).answers.get(statement.id)
      and (every it in contest.candidates {
        rows.submission(one, id, it.id).replies.get(statement.id)
          == rows.submission(other, id, it.id).replies.get(statement.id)
      })
  }
}

// Anything else may differ: the other offices, their candidates and statements, the member's
// answers to those, and the replies that are set aside.
pub proof fn offices_stay_apart(one: State, other: State, user: User, id: Text, office_id: Text) {
  require one.elections.row(id) is some(first)
    and other.elections.row(id) is some(second)
    and match_rules.contest_for(first, office_id) == match_rules.contest_for(second, office_id)
    and agree_on(match_rules.contest_for(first, office_id), one, other, id, user.id)
  claim if matches.mine(user, one, id) returns before {
    if matches.mine(user, other, id) returns after {
      every was in before.lists {
        every now in after.lists {
          if was.office?.id == office_id and now.office?.id == office_id {
            now.matches == was.matches
          }
        }
      }
    }
  }

  if one.elections.row(id) is some(saved) {
    lists_agree(one, other, id, user.id, match_rules.contest_for(saved, office_id))
  }
}

pub proof fn lists_agree(one: State, other: State, id: Str, member_id: Str, contest: Contest) {
  require agree_on(contest, one, other, id, member_id)

  spec first = rows.sheet(one, id, member_id)
  spec second = rows.sheet(other, id, member_id)
  claim match_rules.has_answered(contest, first) == match_rules.has_answered(contest, second)
  claim identical(contenders_in(one, id, contest, first), contenders_in(other, id, contest, second))

  prove every candidate in contest.candidates {
    contest.statements.map(
      it => match_rules.side_by_side(it, first, rows.submission(one, id, candidate.id))
    )
      == contest.statements.map(
        it => match_rules.side_by_side(it, second, rows.submission(other, id, candidate.id))
      )
  }
}
