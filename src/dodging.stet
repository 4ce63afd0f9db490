// The proof that dodging a question never improves a match, in the ranking that a member is sent.
import server/backend { User }
import ../share/closeness { Score }
import ./election { Contest, Sheet }
import ./match_rules
import ./matches
import ./ranking { Match }
import ./rows
import ./state { State }

// The two stores have the same election, answers and rivals' replies. In `dodged`, one candidate
// has left out any of the replies that they have in `honest`.
pub spec fn has_dodged(honest: State, dodged: State, id: Str, dodger_id: Str) -> Bool {
  all = rows.submission(honest, id, dodger_id).replies
  fewer = rows.submission(dodged, id, dodger_id).replies
  (every statement_id: Text {
    fewer.get(statement_id) is none or fewer.get(statement_id) == all.get(statement_id)
  })
    and (every rival_id: Text {
      rival_id == dodger_id
        or identical(rows.submission(dodged, id, rival_id), rows.submission(honest, id, rival_id))
    })
}

// The dodger's place and percentage are no better, and no rival's place is worse.
pub proof fn dodging_gains_nothing(
  honest: State,
  dodged: State,
  user: User,
  id: Text,
  dodger_id: Text,
) {
  require identical(dodged.elections, honest.elections) and identical(dodged.sheets, honest.sheets)
  require has_dodged(honest, dodged, id, dodger_id)
  claim if matches.mine(user, honest, id) returns before {
    if matches.mine(user, dodged, id) returns after {
      after.lists.size == before.lists.size
        and (every i in 0..before.lists.size {
          is_no_gain(before.lists[i].matches, after.lists[i].matches, dodger_id)
        })
    }
  }

  if honest.elections.row(id) is some(saved)
      and matches.mine(user, honest, id) returns first
      and matches.mine(user, dodged, id) returns second {
    sheet = rows.sheet(honest, id, user.id)
    prove every i in 0..first.lists.size {
      is_no_gain(first.lists[i].matches, second.lists[i].matches, dodger_id)
    } by {
      contest = match_rules.contest_for(saved, first.lists[i].office?.id)
      list_gains_nothing(
        honest,
        dodged,
        id,
        contest,
        sheet,
        dodger_id,
        first.lists[i].matches,
        second.lists[i].matches,
      )
    }
  }
}

proof fn list_gains_nothing(
  honest: State,
  dodged: State,
  id: Str,
  contest: Contest,
  sheet: Sheet,
  dodger_id: Str,
  before: [Match],
  after: [Match],
) {
  require has_dodged(honest, dodged, id, dodger_id)
  require match_rules.is_right_list(before, honest, id, contest, sheet)
  require match_rules.is_right_list(after, dodged, id, contest, sheet)
  claim is_no_gain(before, after, dodger_id)

  prove every near: Score {
    every far: Score {
      if near.out_of == far.out_of and 0 <= near.distance <= far.distance <= far.out_of {
        far.percent() <= near.percent()
      }
    }
  }

  places_follow(honest, dodged, id, contest, sheet, dodger_id)
}

spec fn is_no_gain(before: [Match], after: [Match], dodger_id: Str) -> Bool {
  every was in before {
    every now in after {
      if was.candidate.id == now.candidate.id {
        if now.candidate.id == dodger_id {
          now.place >= was.place
            and now.score.distance >= was.score.distance
            and now.score.percent() <= was.score.percent()
        } else {
          now.place <= was.place and now.score == was.score
        }
      }
    }
  }
}

proof fn places_follow(
  honest: State,
  dodged: State,
  id: Str,
  contest: Contest,
  sheet: Sheet,
  dodger_id: Str,
) {
  require has_dodged(honest, dodged, id, dodger_id)
  claim match_rules.distance_to(dodged, id, contest, sheet, dodger_id)
    >= match_rules.distance_to(honest, id, contest, sheet, dodger_id)
  claim 0 <= match_rules.distance_to(honest, id, contest, sheet, dodger_id)
  claim match_rules.distance_to(dodged, id, contest, sheet, dodger_id)
    <= match_rules.greatest_distance(contest.statements, sheet)
  claim match_rules.place(dodged, id, contest, sheet, dodger_id)
    >= match_rules.place(honest, id, contest, sheet, dodger_id)
  claim every rival_id: Text {
    if rival_id != dodger_id {
      match_rules.place(dodged, id, contest, sheet, rival_id)
        <= match_rules.place(honest, id, contest, sheet, rival_id)
    }
  }
}
