// Tells a donor by mail when staff have decided on their offer, since they may not think to look.
import error
import json { Json }
import smtp
import server/backend { Tx }
import server/jobs
import server/mail
import ./access { Found }
import ./good { Good }
import ./mail_settings { Mailer }
import ./offer { Move }
import ./state { State, database }

// `place` is that of its move in the offer's history. Notices that were saved without it have none.
data Notice { donor_id: Text, offer_id: Text, text: Text, place: Int? = none }

Notice is Json { is_saved = true }

data Notices {}

Notices is jobs.Queue {
  name = "offer_notices"
  Value = Notice
}

// This is called in the change that makes the move, so a crash can't lose the mail. `found` has the
// offer as it was before that.
pub fn queue(edit tx: Tx, found: Found, good: Good, move: Move, message: Str) {
  if not move.is_news() { return }
  offered = "{found.offer.terms.quantity.with_commas()} {good.unit} of {good.name}"
  news = match move {
    :accept => "We've accepted your offer of {offered}. Thank you!"
    :ask(quantity) => "You offered {offered}. Could you give {quantity.with_commas()} instead? It's only agreed if you approve."
    :decline => "Thank you for offering {offered}. We're sorry that we can't take it."
    :cancel => "We've recorded that your gift of {good.name} has fallen through."
    else => panic("no other move is news")
  }

  text = if message.is_blank() { news } else { "{news}\n\n{message}" }
  Notices {}.add(edit tx, found.donor_id, Notice {
    donor_id: found.donor_id,
    offer_id: found.id,
    text,
    place: found.offer.history.size,
  })
}

// A disabled donor's mail is dropped at its next try, which may not come until they're enabled.
pub fn drop_unsent(edit tx: Tx, donor_id: Str) { Notices {}.remove_for(edit tx, donor_id) }

// Sends the notices until the server stops. account_mail.stet logs what's wrong with the settings.
pub fn send_notices() {
  (mailer, site_url) = (mail_settings.mailer(), mail_settings.site_url()) catch _ { return }

  // If the relay had two of a donor's mails at once, the later could overtake the earlier.
  options = jobs.Options { max_concurrent_per_owner: 1 }
  Notices {}.run_calls(database, :one_peer, job => send(mailer, site_url, job), options: options)
}

fn send(mailer: Mailer, site_url: Href, job: jobs.Job<Notice>) {
  donor = database.members().get(job.value.donor_id) else return
  if not is_wanted(job) { return }
  address =
    smtp.Address.parse_international(donor.name) else fail jobs.give_up(error.other("bad address"))
  link: Href = "{site_url}/offers/{job.value.offer_id}"
  letter = smtp.Mail {
    sender: smtp.Mailbox { name: "", address: mailer.sender },
    to: [smtp.Mailbox { name: "", address }],
    subject: "There's news on your offer",
    text: "{job.value.text}\n\n{link}\n",
  }

  // A relay can be slow to start, so this asks again at the last moment.
  jobs.require_sent(
    mail.try_send_smtp_if(mailer.relay, job.idempotency_key, letter, () => is_wanted(job))
  )
}

fn is_wanted(job: jobs.Job<Notice>) -> Bool {
  database.members().get(job.value.donor_id)?.disabled == false
    and not is_overtaken(database.state(), job.value, job.added_at)
}

fn is_overtaken(db: State, notice: Notice, added_at: Moment) -> Bool {
  (latest, latest_at) = access.latest_news(db, notice.offer_id) else panic("its own move is news")
  if notice.place is some(place) { latest > place } else { latest_at > added_at }
}
