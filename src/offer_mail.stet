// Tells a donor by mail when staff have decided on their offer, since they may not think to look.
import error
import json { Json }
import smtp
import server/backend { Tx }
import server/jobs
import server/mail
import ./access { Found }
import ./good { Good }
import ./mail_settings { Mailer }
import ./offer { Move }
import ./state { database }

data Notice { donor_id: Text, offer_id: Text, text: Text }

Notice is Json { is_saved = true }

data Notices {}

Notices is jobs.Queue {
  name = "offer_notices"
  Value = Notice
}

// This is called in the change that makes the move, so a crash can't lose the mail.
pub fn queue(edit tx: Tx, found: Found, good: Good, move: Move, message: Str) {
  offered = "{found.offer.terms.quantity.with_commas()} {good.unit} of {good.name}"
  news = match move {
    :accept => "We've accepted your offer of {offered}. Thank you!"
    :ask(quantity) => "You offered {offered}. Could you give {quantity.with_commas()} instead? It's only agreed if you approve."
    :decline => "Thank you for offering {offered}. We're sorry that we can't take it."
    :cancel => "We've recorded that your gift of {good.name} has fallen through."
    else => return
  }

  text = if message.is_blank() { news } else { "{news}\n\n{message}" }
  Notices {}.add(edit tx, found.donor_id, Notice {
    donor_id: found.donor_id,
    offer_id: found.id,
    text,
  })
}

// A disabled donor's mail is dropped at its next try, which may not come until they're enabled.
pub fn drop_unsent(edit tx: Tx, donor_id: Str) { Notices {}.remove_for(edit tx, donor_id) }

// Sends the notices until the server stops. account_mail.stet logs what's wrong with the settings.
pub fn send_notices() {
  (mailer, site_url) = (mail_settings.mailer(), mail_settings.site_url()) catch _ { return }
  Notices {}.run_calls(database, :one_peer, job => send(mailer, site_url, job))
}

fn send(mailer: Mailer, site_url: Href, job: jobs.Job<Notice>) {
  donor = database.members().get(job.value.donor_id) else return
  if donor.disabled { return }
  address =
    smtp.Address.parse_international(donor.name) else fail jobs.give_up(error.other("bad address"))
  link: Href = "{site_url}/offers/{job.value.offer_id}"
  letter = smtp.Mail {
    sender: smtp.Mailbox { name: "", address: mailer.sender },
    to: [smtp.Mailbox { name: "", address }],
    subject: "There's news on your offer",
    text: "{job.value.text}\n\n{link}\n",
  }

  jobs.require_sent(mail.try_send_smtp(mailer.relay, job.idempotency_key, letter))
}
