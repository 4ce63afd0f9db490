// What the server saves, and the rules that every change has to follow. Rows are held in memory,
// and each change is synced to a log on disk before the reply is sent.
import server/members
import server/private_rows { Private }
import server/saved_state
import server/store
import ./election { Election, Sheet, Submission }
import ./roles { Role }
import ./change_rules

pub type UserName = Text
  where not it.is_blank() and it.char_count() <= 100, "Enter a name of up to 100 characters."

pub type State {
  // By user id. Show these to others, and not email addresses.
  pub names: store.Table<Text, UserName> = store.Table(),
  pub elections: store.Table<Text, Election> = store.Table(),  // by id

  // These are by election id and user id. Each row's owner is that user, and only access.stet can
  // look inside one.
  pub submissions: store.Table<(Text, Text), Private<Submission>> = store.Table(),
  pub sheets: store.Table<(Text, Text), Private<Sheet>> = store.Table(),
}

pub State is store.Tables

pub const database = saved_state.Database<State>.new()

// Users sign in with an email address that they've shown is theirs. Their session is in a cookie.
pub const store_options: saved_state.Options = saved_state.Options {
  members: members.Options {
    token_transport: :cookie,
    names: :confirmed_emails,
    top_role: Role.admin.rank(),  // So that an admin who leaves can be removed by another.
  },
}

pub State is saved_state.Stored {
  keeps_members = true
  keeps_jobs = true
  staff_role = Role.secretary.rank()  // The lowest rank for an export that takes `Staff`.

  // This runs after every change, whichever mutation, job or sign-up made it. If a rule is broken,
  // nothing is saved. Each `proved require` has `stet prove` show that no mutation can break it.
  fn rules(before: State, after: State, edit tx: saved_state.Tx) {
    State { names, elections: _, submissions: _, sheets: _ } = after

    only_own_name = names.all_changes(before.names, (member_id, _, _) => member_id == tx.user_id)
    tx.guard_rule(
      "only a secretary can set someone else's name",
      only_own_name or tx.role >= Role.secretary.rank(),
    )

    kept_run_by_secretary = tx.keeps_rule(
      "only a secretary who isn't standing runs an election",
      change_rules.is_run_by_secretary(before, after, tx),
    )
    proved require kept_run_by_secretary

    kept_moves_forward =
      tx.keeps_rule("an election only moves forward", change_rules.moves_forward(before, after))
    proved require kept_moves_forward

    kept_statements = tx.keeps_rule(
      "statements don't change once they can be answered",
      change_rules.statements_stay(before, after),
    )
    proved require kept_statements

    kept_offices = tx.keeps_rule(
      "offices don't change once an election is open",
      change_rules.offices_stay(before, after),
    )
    proved require kept_offices

    kept_candidates = tx.keeps_rule(
      "candidates don't change after publication",
      change_rules.candidates_stay(before, after),
    )
    proved require kept_candidates

    kept_members_stand = tx.keeps_rule(
      "a secretary or an admin isn't made a candidate",
      change_rules.new_candidates_are_members(before, after, tx),
    )
    proved require kept_members_stand

    // A proof doesn't know that a change begins with no new roles, so access.give_role has a claim.
    tx.guard_rule(
      "a candidate is given no role before publication",
      change_rules.candidates_get_no_role(after, tx),
    )

    kept_replies = tx.keeps_rule(
      "replies don't change after publication",
      change_rules.replies_stay(before, after),
    )
    proved require kept_replies

    kept_own_replies = tx.keeps_rule(
      "only a candidate writes their replies, while they're collected",
      change_rules.replies_are_own(before, after, tx),
    )
    proved require kept_own_replies

    kept_own_answers = tx.keeps_rule(
      "only a member changes their answers",
      change_rules.answers_are_own(before, after, tx),
    )
    proved require kept_own_answers

    kept_answers_follow = tx.keeps_rule(
      "members answer only after publication",
      change_rules.answers_follow_publication(before, after),
    )
    proved require kept_answers_follow
  }
}
