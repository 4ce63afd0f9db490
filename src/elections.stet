// What any member sees of the elections, and of their own part in each.
import server/backend { User }
import ../share/details { Details, Stage }
import ../share/office { Office }
import ../share/questionnaire { Pitch }
import ./access
import ./election { Election, by_name }
import ./roles { Role }
import ./state { State }

// A candidate as the overview lists them. The pitch is empty until the replies are published.
pub data ListedCandidate { key id: Text, name: Text, office_id: Text?, pitch: Pitch }

pub data Overview {
  key id: Text,
  details: Details,
  stage: Stage,
  offices: List<Office>,
  statement_count: Int,
  candidates: List<ListedCandidate>,

  // The rest are about the caller.
  may_run: Bool,
  is_candidate: Bool,
  office: Office?,
  asked_count: Int,
  reply_count: Int,
  answer_count: Int,
}

export query list(user: User, db: State) -> List<Overview> {
  claim if succeeds {
    every it in result {
      db.elections.row(it.id) is some(stored)
        and (stored.stage != :draft
          or (user.role >= Role.secretary.rank() and not stored.has_candidate(user.id)))
    }
  }

  access.elections(db, user).map(((id, saved)) => describe(db, user, id, saved))
}

export query overview(user: User, db: State, id: Text) -> Overview {
  describe(db, user, id, access.election(db, user, id))
}

fn describe(db: State, user: User, id: Str, saved: Election) -> Overview {
  office_id = saved.office_of(user.id)
  Overview {
    id,
    details: saved.details,
    stage: saved.stage,
    offices: saved.offices,
    statement_count: saved.statements.size,
    candidates: by_name(saved.candidates).map(it => ListedCandidate {
      id: it.id,
      name: it.name,
      office_id: it.office_id,
      pitch: access.published_pitch(db, id, it.id),
    }),
    may_run: access.may_run(user, saved),
    is_candidate: access.is_candidate(user, saved),
    office: saved.office(office_id),
    asked_count: saved.asked_count(office_id),
    reply_count: access.own_submission(db, user, id).reply_count(saved, office_id),
    answer_count: access.own_sheet(db, user, id).answer_count(),
  }
}
