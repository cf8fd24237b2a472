// Mail that tells someone what has happened, so that they needn't watch the queue. It never has
// what people wrote in a request, only a link to it.
import error
import json { Json }
import smtp
import server/jobs
import server/mail
import server/saved_state { Tx }
import ./mail_settings { Mailer }
import ./state { database }

pub type Topic = job(Int) | request(Text)
Topic is Json { is_saved = true }

// `news` begins the mail's body, and is its subject too unless it has one of its own.
data Notice { person_id: Text, news: Text, topic: Topic, subject: Text? = none }
Notice is Json { is_saved = true }

data Notices {}

Notices is jobs.Queue {
  name = "notices"
  Value = Notice
}

// The mail is queued in the same change, so it's sent only if that's saved. Nobody is told of what
// they've just done themselves.
pub fn tell(edit tx: Tx, person_id: Str, news: Str, topic: Topic, subject: Text? = none) {
  if person_id == tx.user_id { return }
  Notices {}.add(edit tx, person_id, Notice { person_id, news, topic, subject })
}

// This goes even to whoever made the change, who may have no idea that it affected the request.
pub fn ask_for_answer(edit tx: Tx, person_id: Str, subject: Str, question: Str, request_id: Str) {
  Notices {}.add(edit tx, person_id, Notice {
    person_id,
    news: question,
    topic: :request(request_id),
    subject,
  })
}

// Goes on until the server stops. account_mail.stet logs what's wrong with the settings.
pub fn send_all() {
  (mailer, site_url) = (mail_settings.mailer(), mail_settings.site_url()) catch _ { return }
  Notices {}.run_calls(database, :one_peer, job => send(mailer, site_url, job))
}

fn send(mailer: Mailer, site_url: Href, job: jobs.Job<Notice>) {
  Notice { person_id, news, topic, subject } = job.value
  member = database.members().get(person_id) else return
  if member.disabled { return }
  address =
    smtp.Address.parse_international(member.name) else fail jobs.give_up(error.other("bad address"))
  link: Href = match topic {
    :job(number) => "{site_url}/jobs/{number}"
    :request(id) => "{site_url}/requests/{id}"
  }

  message = smtp.Mail {
    sender: smtp.Mailbox { name: "May I Go Ahead", address: mailer.sender },
    to: [smtp.Mailbox { name: "", address }],
    subject: one_line(subject else news),
    text: "{one_line(news)}.\n\n{link}\n",
  }

  jobs.require_sent(mail.try_send_smtp(mailer.relay, job.idempotency_key, message))
}

// A name may have line breaks, which could push the address that follows it out of sight.
fn one_line(text: Str) -> Text { text.replace("\r", " ").replace("\n", " ") }
