// What any member sees of the elections, and of their own part in each.
import server/backend { User }
import ../share/details { Details, Stage }
import ./access
import ./election { Election }
import ./state { State }

pub data Overview {
  key id: Text,
  details: Details,
  stage: Stage,
  may_run: Bool,
  is_candidate: Bool,
}

export query list(user: User, db: State) -> List<Overview> {
  access.elections(db, user).map(((id, saved)) => describe(user, id, saved))
}

export query overview(user: User, db: State, id: Text) -> Overview {
  describe(user, id, access.election(db, user, id))
}

fn describe(user: User, id: Str, saved: Election) -> Overview {
  Overview {
    id,
    details: saved.details,
    stage: saved.stage,
    may_run: access.may_run(user, saved),
    is_candidate: access.is_candidate(user, saved),
  }
}
