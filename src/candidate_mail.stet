// Tells each candidate when their questionnaire is open, since one who missed it would come last in
// every member's matches. The server doesn't know who reads what, so mail is in both languages.
import error
import json { Json }
import smtp
import server/backend { Tx }
import server/jobs
import server/mail
import ../share/details { Details }
import ./mail_settings { Mailer }
import ./state { database }

data Summons { election_id: Text, candidate_id: Text }

Summons is Json { is_saved = true }

data Summonses {}

Summonses is jobs.Queue {
  name = "summonses"
  Value = Summons
}

pub fn summon(edit tx: Tx, id: Str, candidate_id: Str) {
  Summonses {}.add(edit tx, id, Summons { election_id: id, candidate_id })
}

// Sends them until the server stops. account_mail.stet logs what's wrong with the settings.
pub fn send_all() {
  (mailer, site_url) = (mail_settings.mailer(), mail_settings.site_url()) catch _ { return }
  Summonses {}.run_calls(database, :one_peer, job => send(mailer, site_url, job.value))
}

// If this fails, it's called again later, by when there may be nothing left to answer.
fn send(mailer: Mailer, site_url: Href, summons: Summons) {
  (id, candidate_id) = (summons.election_id, summons.candidate_id)
  saved = database.state().elections.get(id) else return
  if saved.stage != :collecting or not saved.has_candidate(candidate_id) { return }
  member = database.members().get(candidate_id) else return
  address =
    smtp.Address.parse_international(member.name) else fail jobs.give_up(error.other("bad address"))

  message = smtp.Mail {
    sender: smtp.Mailbox { name: "", address: mailer.sender },
    to: [smtp.Mailbox { name: "", address }],
    subject: "Seu questionário está aberto / Your questionnaire is open",
    text: letter(saved.details, "{site_url}/elections/{id}/reply"),
  }

  with mail.Transport = mailer.relay { jobs.require_sent(mail.try_send("", message)) }
}

fn letter(details: Details, link: Href) -> Text {
  due = if details.replies_due is some(day) { "\nPrazo / Due: {day}" } else { "" }
  """
    {details.title}
    {link}{due}

    Você está concorrendo nesta eleição, e já pode responder às afirmações. Cada uma que ficar
    sem resposta conta como a maior distância possível.

    You're a candidate in this election, and can now answer its statements. Any that you skip
    counts as the greatest possible distance.
    """
}
