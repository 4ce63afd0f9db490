// Tells each candidate when their questionnaire is open or has changed, since one who missed it
// would come last in every member's matches. The server doesn't know who reads what, so mail is in
// both languages.
import error
import json { Json }
import smtp
import server/backend { Tx }
import server/jobs
import server/mail
import ../share/details { Details }
import ../share/office { Office }
import ./mail_settings { Mailer }
import ./state { database }

data Summons { election_id: Text, candidate_id: Text, is_move: Bool = false }

Summons is Json { is_saved = true }

data Summonses {}

Summonses is jobs.Queue {
  name = "summonses"
  Value = Summons
}

pub fn summon(edit tx: Tx, id: Str, candidate_id: Str, is_move: Bool = false) {
  Summonses {}.add(edit tx, id, Summons { election_id: id, candidate_id, is_move })
}

// Sends them until the server stops. account_mail.stet logs what's wrong with the settings.
pub fn send_all() {
  (mailer, site_url) = (mail_settings.mailer(), mail_settings.site_url()) catch _ { return }
  Summonses {}.run_calls(database, :one_peer, job => send(mailer, site_url, job.value))
}

// If this fails, it's called again later, by when there may be nothing left to answer.
fn send(mailer: Mailer, site_url: Href, summons: Summons) {
  (id, candidate_id) = (summons.election_id, summons.candidate_id)
  saved = database.state().elections.get(id) else return
  if saved.stage != :collecting or not saved.has_candidate(candidate_id) { return }
  member = database.members().get(candidate_id) else return
  address =
    smtp.Address.parse_international(member.name) else fail jobs.give_up(error.other("bad address"))

  office = saved.office(saved.office_of(candidate_id))
  (subject, news) = if summons.is_move { (moved_subject, moved) } else { (opened_subject, opened) }
  message = smtp.Mail {
    sender: smtp.Mailbox { name: "", address: mailer.sender },
    to: [smtp.Mailbox { name: "", address }],
    subject,
    text: letter(saved.details, office, "{site_url}/elections/{id}/reply", news),
  }

  with mail.Transport = mailer.relay { jobs.require_sent(mail.try_send("", message)) }
}

fn letter(details: Details, office: Office?, link: Href, news: Str) -> Text {
  post = if office is some(theirs) { "\nCargo / Office: {theirs.terms.name}" } else { "" }
  due = if details.replies_due is some(day) { "\nPrazo / Due: {day}" } else { "" }
  "{details.title}\n{link}{post}{due}\n\n{news}"
}

const opened_subject = "Seu questionário está aberto / Your questionnaire is open"
const opened = """
  Você está concorrendo nesta eleição, e já pode responder às afirmações. Cada uma que ficar
  sem resposta conta como a maior distância possível.

  You're a candidate in this election, and can now answer its statements. Any that you skip
  counts as the greatest possible distance.
  """

const moved_subject = "Seu cargo mudou / Your office has changed"
const moved = """
  A secretaria mudou o cargo a que você concorre, então pode haver outras afirmações para
  responder. Cada uma que ficar sem resposta conta como a maior distância possível. Suas respostas
  às que deixaram de valer para você ficam guardadas à parte, e ninguém mais pode lê-las.

  The secretary has changed the office that you're standing for, so you may have other statements
  to answer. Any that you skip counts as the greatest possible distance. Your replies to those
  that you're no longer asked are set aside, and nobody else can read them.
  """
