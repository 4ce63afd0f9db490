// Proofs that no query gives a secret away. Each asks a query, changes the secret, and asks again.
// Nothing calls these. secrecy.tests fails if the server has a route that isn't accounted for.
import calls { CallError, Edit, Seen }
import error
import server/backend { Staff, User }
import server/members { Members }
import server/private_rows { Private }
import ../share/questionnaire { Pitch, Reply }
import ../share/scale { Position }
import ./account { Profile }
import ./answers
import ./desk
import ./election { Election, Sheet, Submission }
import ./elections { Overview }
import ./matches { Debate, Platform, Ranking }
import ./replies { Questionnaire }
import ./roles { Role }
import ./rows
import ./secrecy_lemmas
import ./state { State }

// Every query that a member can call. The desk is only for secretaries, and has its own proofs.
pub table Query | route: Str {
  profile       | "account/profile"
  list          | "elections/list"
  overview      | "elections/overview"
  replies       | "replies/mine"
  answers       | "answers/mine"
  ranking       | "matches/mine"
  platform      | "matches/with_candidate"
  debates       | "matches/by_statement"
}

type Shown =
  | profile(Profile)
  | list(List<Overview>)
  | overview(Overview)
  | replies(Questionnaire)
  | answers(List<answers.Question>)
  | ranking(Ranking)
  | platform(Platform)
  | debates(List<Debate>)

fn ask(db: State, user: User, query: Query, id: Text, candidate_id: Text) -> Shown {
  match query {
    :profile => :profile(account.profile(user, db))
    :list => :list(elections.list(user, db))
    :overview => :overview(elections.overview(user, db, id))
    :replies => :replies(replies.mine(user, db, id))
    :answers => :answers(answers.mine(user, db, id))
    :ranking => :ranking(matches.mine(user, db, id))
    :platform => :platform(matches.with_candidate(user, db, id, candidate_id))
    :debates => :debates(matches.by_statement(user, db, id))
  }
}

// A refusal can give a secret away too, so it's compared as well.
type Outcome<T> = replied(T) | refused(CallError) | failed(error.Error)

fn outcome<T>(call: fn() -> T fails CallError | error.Error) -> Outcome<T> {
  reply = call() catch failure {
    return match failure {
      CallError(refusal) => :refused(refusal)
      error.Error(fault) => :failed(fault)
    }
  }

  :replied(reply)
}

// Whatever a member answers, in any election, nobody else is shown anything different.
pub fn answers_stay_private(
  edit db: State,
  user: User,
  query: Query,
  id: Text,
  candidate_id: Text,
  secret_key: (Text, Text),
  secret: Private<Sheet>,
) -> ProofOnly<Bool> fails nothing {
  claim result

  if secret_key.1 == user.id { return proof_only(true) }
  before = outcome(() => ask(db, user, query, id, candidate_id))
  db.sheets.put(secret_key, secret)
  after = outcome(() => ask(db, user, query, id, candidate_id))

  // Taking the queries one at a time keeps the proof quick.
  prove if query == :profile { identical(before, after) }
  prove if query == :replies { identical(before, after) }
  prove if query == :answers { identical(before, after) }
  prove if query == :platform { identical(before, after) }
  prove if query == :overview { identical(before, after) }
  prove if query == :debates { identical(before, after) }
  prove if query == :list { identical(before, after) }
  prove if query == :ranking { identical(before, after) } by {
    secrecy_lemmas.rankings_agree(old db, db, user, id)
  }

  prove identical(before, after) by { cases query }
  proof_only(identical(before, after))
}

// Nor does the secretary's desk show anything different.
pub fn answers_stay_off_the_desk(
  edit db: State,
  accounts: Members,
  secretary: Staff,
  id: Text,
  secret_key: (Text, Text),
  secret: Private<Sheet>,
) -> ProofOnly<Bool> fails nothing {
  claim result

  before = outcome(() => desk.shown(db, accounts, secretary, id))
  db.sheets.put(secret_key, secret)
  after = outcome(() => desk.shown(db, accounts, secretary, id))
  proof_only(identical(before, after))
}

// Whatever a candidate writes before publication, nobody else is shown anything different. The
// secretary's desk counts the replies, so it has the next proof.
pub fn replies_stay_sealed(
  edit db: State,
  user: User,
  query: Query,
  id: Text,
  candidate_id: Text,
  secret_key: (Text, Text),
  secret: Private<Submission>,
) -> ProofOnly<Bool> fails nothing {
  claim result

  is_published = db.elections.get(secret_key.0)?.stage == :published
  if is_published or secret_key.1 == user.id { return proof_only(true) }
  before = outcome(() => ask(db, user, query, id, candidate_id))
  db.submissions.put(secret_key, secret)
  after = outcome(() => ask(db, user, query, id, candidate_id))

  prove every election_id: Text {
    every author: Text {
      if author == user.id or db.elections.row(election_id)?.stage == :published {
        identical(
          db.submissions.row((election_id, author)),
          (old db).submissions.row((election_id, author)),
        )
          and identical(
            rows.submission(db, election_id, author),
            rows.submission(old db, election_id, author),
          )
      }
    }
  }

  // Taking the queries one at a time keeps the proof quick.
  prove if query == :profile { identical(before, after) }
  prove if query == :replies { identical(before, after) }
  prove if query == :answers { identical(before, after) }
  prove if query == :platform { identical(before, after) } by {
    secrecy_lemmas.platforms_agree(old db, db, user, id, candidate_id)
  }

  prove if query == :overview { identical(before, after) }
  prove if query == :debates { identical(before, after) } by {
    secrecy_lemmas.debates_agree(old db, db, user, id)
  }

  prove if query == :list { identical(before, after) }
  prove if query == :ranking { identical(before, after) } by {
    secrecy_lemmas.rankings_agree(old db, db, user, id)
  }

  prove identical(before, after) by { cases query }
  proof_only(identical(before, after))
}

// The desk shows how many of the statements that a candidate is asked have a reply, and nothing
// more: not which, nor what the replies say, nor any that's set aside, nor the introduction, nor
// whether there is one.
pub fn the_desk_shows_only_a_count(
  edit db: State,
  accounts: Members,
  secretary: Staff,
  id: Text,
  secret_key: (Text, Text),
  secret: Submission,
) -> ProofOnly<Bool> fails nothing {
  claim result

  spec was = rows.submission(db, secret_key.0, secret_key.1)
  spec counts_agree = if db.elections.row(secret_key.0) is some(saved) {
    every it in saved.candidates {
      it.id != secret_key.1
        or rows.reply_count(saved, it.office_id, secret)
          == rows.reply_count(saved, it.office_id, was)
    }
  } else {
    true
  }

  before = outcome(() => desk.shown(db, accounts, secretary, id))
  db.submissions.put(secret_key, Private(secret_key.1, secret))
  after = outcome(() => desk.shown(db, accounts, secretary, id))
  prove if counts_agree and db.elections.row(id) is some(stored) {
    every it in stored.candidates {
      rows.reply_count(stored, it.office_id, rows.submission(db, id, it.id))
        == rows.reply_count(stored, it.office_id, rows.submission(old db, id, it.id))
    }
  }

  proof_only(not counts_agree or identical(before, after))
}

// Whatever a candidate has set aside, nobody else is shown anything different, even after
// publication.
pub fn set_aside_replies_stay_private(
  edit db: State,
  user: User,
  query: Query,
  id: Text,
  candidate_id: Text,
  secret_key: (Text, Text),
  secret: Submission,
) -> ProofOnly<Bool> fails nothing {
  proved require secret_key.1 != user.id
  proved require differs_only_aside(db, secret_key.0, secret_key.1, secret)
  claim result

  before = outcome(() => ask(db, user, query, id, candidate_id))
  db.submissions.put(secret_key, Private(secret_key.1, secret))
  after = outcome(() => ask(db, user, query, id, candidate_id))

  prove every election_id: Text {
    identical(
      db.submissions.row((election_id, user.id)),
      (old db).submissions.row((election_id, user.id)),
    )
      and identical(
        rows.submission(db, election_id, user.id),
        rows.submission(old db, election_id, user.id),
      )
  }

  prove every election_id: Text {
    every author: Text {
      rows.submission(db, election_id, author).pitch
        == rows.submission(old db, election_id, author).pitch
    }
  }

  prove if db.elections.row(id) is some(stored) {
    every candidate in stored.candidates {
      every it in stored.statements {
        if rows.is_for(it, candidate.office_id) {
          rows.submission(db, id, candidate.id).replies.get(it.id)
            == rows.submission(old db, id, candidate.id).replies.get(it.id)
        }
      }
    }
  }

  // Taking the queries one at a time keeps the proof quick.
  prove if query == :profile { identical(before, after) }
  prove if query == :replies { identical(before, after) }
  prove if query == :answers { identical(before, after) }
  prove if query == :platform { identical(before, after) } by {
    secrecy_lemmas.platforms_agree(old db, db, user, id, candidate_id)
  }

  prove if query == :overview { identical(before, after) }
  prove if query == :debates { identical(before, after) } by {
    secrecy_lemmas.debates_agree(old db, db, user, id)
  }

  prove if query == :list { identical(before, after) }
  prove if query == :ranking { identical(before, after) } by {
    secrecy_lemmas.rankings_agree(old db, db, user, id)
  }

  prove identical(before, after) by { cases query }
  proof_only(identical(before, after))
}

// `other` has the author's saved introduction, and their saved reply to all that they're asked.
spec fn differs_only_aside(db: State, id: Str, author_id: Str, other: Submission) -> Bool {
  was = rows.submission(db, id, author_id)
  saved = db.elections.row(id) else return false
  other.pitch == was.pitch
    and (every candidate in saved.candidates {
      every it in saved.statements {
        if candidate.id == author_id and rows.is_for(it, candidate.office_id) {
          other.replies.get(it.id) == was.replies.get(it.id)
        }
      }
    })
}

// To anyone but a secretary who isn't standing in it, a draft is the same as no election at all. A
// proof can't compare two walks of a table, so `elections.list` has a claim of its own.
pub fn drafts_stay_hidden(
  edit db: State,
  user: User,
  query: Query,
  id: Text,
  candidate_id: Text,
  draft_id: Text,
  draft: Election,
) -> ProofOnly<Bool> fails nothing {
  claim result

  runs_it = user.role >= Role.secretary.rank() and not draft.has_candidate(user.id)
  if runs_it or query == :list or db.elections.has(draft_id) or draft.stage != :draft {
    return proof_only(true)
  }

  before = outcome(() => ask(db, user, query, id, candidate_id))
  db.elections.put(draft_id, draft)
  after = outcome(() => ask(db, user, query, id, candidate_id))

  // Taking the queries one at a time keeps the proof quick.
  prove if query == :profile { identical(before, after) }
  prove if query == :replies { identical(before, after) }
  prove if query == :answers { identical(before, after) }
  prove if query == :platform { identical(before, after) }
  prove if query == :overview { identical(before, after) }
  prove if query == :debates { identical(before, after) }
  prove if query == :ranking and id != draft_id { identical(before, after) } by {
    secrecy_lemmas.rankings_agree(old db, db, user, id)
  }

  prove identical(before, after) by { cases query }
  proof_only(identical(before, after))
}

// ## Mutations
// A write can give a secret away too, by its result or its refusal. These are the
// ones with which members and candidates write their own rows.

pub type Mutation =
  | set_position(statement_id: Text, position: Position?)
  | set_double(statement_id: Text, is_double: Bool)
  | erase
  | write(statement_id: Text, change: Edit<Reply?>)
  | withdraw(Seen<replies.Question>)
  | write_pitch(Edit<Pitch>)

type Returned = nothing | reply(Reply?) | pitch(Pitch)

fn send(edit db: State, user: User, mutation: Mutation, id: Text) -> Returned {
  match mutation {
    :set_position(statement_id, position) =>
      answers.set_position(user, edit db, statement_id, id, position)
    :set_double(statement_id, is_double) =>
      answers.set_double(user, edit db, statement_id, id, is_double)
    :erase => answers.erase(user, edit db, id)
    :write(statement_id, change) =>
      return :reply(replies.write(user, edit db, id, statement_id, change))
    :withdraw(seen) => replies.withdraw(user, edit db, id, seen)
    :write_pitch(change) => return :pitch(replies.write_pitch(user, edit db, id, change))
  }

  :nothing
}

// Whatever anyone else has replied or answered, a call ends the same way. Each mutation's own
// claims say what it saves.
pub fn writing_reveals_nothing(
  edit one: State,
  edit other: State,
  user: User,
  mutation: Mutation,
  id: Text,
) -> ProofOnly<Bool> fails nothing {
  proved require identical(other, State {
    ..one,
    sheets: other.sheets,
    submissions: other.submissions,
  })

  proved require identical(other.sheets.row((id, user.id)), one.sheets.row((id, user.id)))
  proved require identical(other.submissions.row((id, user.id)), one.submissions.row((id, user.id)))
  claim result

  first = outcome(() => send(edit one, user, mutation, id))
  second = outcome(() => send(edit other, user, mutation, id))
  prove identical(first, second) by { cases mutation }
  proof_only(identical(first, second))
}
