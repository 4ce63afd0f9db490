// The proof that the tie-break only breaks ties, in the ranking that a member is sent.
import server/backend { User }
import ./election { Contest, Sheet }
import ./match_rules
import ./matches
import ./ranking { Match }
import ./rows
import ./state { State }

// Whatever their counts, a closer candidate is listed above a farther one, and has a better place.
pub proof fn closer_is_always_ahead(user: User, db: State, id: Text) {
  claim if matches.mine(user, db, id) returns sent {
    every list in sent.lists { match_rules.closer_is_ahead(list.matches) }
  }

  if db.elections.row(id) is some(saved) and matches.mine(user, db, id) returns found {
    prove every list in found.lists { match_rules.closer_is_ahead(list.matches) } by {
      contest = match_rules.contest_for(saved, list.office?.id)
      closer_is_ahead_in(list.matches, db, id, contest, rows.sheet(db, id, user.id))
    }
  }
}

proof fn closer_is_ahead_in(matches: [Match], db: State, id: Str, contest: Contest, sheet: Sheet) {
  require match_rules.is_right_list(matches, db, id, contest, sheet)
  claim match_rules.closer_is_ahead(matches)

  prove every it in matches { contest.candidates.has(it.candidate) }
  prove every near in matches {
    every far in matches {
      if near.score.distance < far.score.distance { near.place < far.place }
    }
  }
}
