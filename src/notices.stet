// The mail that tells a builder when a hire needs them.
import error
import json { Json }
import smtp
import server/backend { Tx }
import server/jobs
import server/mail
import server/rate
import ../share/wording { money }
import ./access
import ./hire { Hire }
import ./mail_settings { Mailer }
import ./state { database }

pub type Occasion = agree_again | ready_to_book | booked
Occasion is Json

// The words are written as it's sent, since the hire may have moved on by then.
data Notice { hire_id: Text, builder_id: Text, occasion: Occasion }
Notice is Json { is_saved = true }

data Notices {}

Notices is jobs.Queue {
  name = "notices"
  Value = Notice
}

// A builder's mail about one hire is queued and counted under this.
fn Notice.mailbox(self) -> Text { "{@hire_id}/{@builder_id}" }

// Any builder can cause mail as often as they like, so past this it has to wait.
const mail_rate = rate.Rate { name: "notices", n: 1, per: 10m, burst: 5 }

// Nobody is told about what they did themselves. Only one occasion is true at a time, so a notice
// replaces any that's still waiting.
pub fn queue(edit tx: Tx, hire_id: Str, builder_ids: [Text], occasion: Occasion) {
  for builder_id in builder_ids {
    if builder_id == tx.user_id { continue }
    notice = Notice { hire_id, builder_id, occasion }
    Notices {}.remove_for(edit tx, notice.mailbox())
    Notices {}.add(edit tx, notice.mailbox(), notice)
  }
}

// Runs until the server stops. account_mail.stet logs what's wrong with the settings.
pub fn send_queued() {
  mailer = mail_settings.mailer() catch _ { return }
  site_url = mail_settings.site_url() catch _ { return }
  Notices {}.run_calls(database, :one_peer, job => send(mailer, site_url, job.value))
}

fn send(mailer: Mailer, site_url: Href, notice: Notice) {
  hire = access.find_hire(database.state(), notice.builder_id, notice.hire_id) else return
  (headline, body) = words_for(hire, notice) else return
  member = database.members().get(notice.builder_id) else return
  if member.disabled { return }
  address =
    smtp.Address.parse_international(member.name) else fail jobs.give_up(error.other("bad address"))
  link: Href = "{site_url}/hires/{notice.hire_id}"
  message = smtp.Mail {
    sender: smtp.Mailbox { name: "One Digger", address: mailer.sender },
    to: [smtp.Mailbox { name: "", address }],
    subject: headline,
    text: "{hire.details.machine}\n\n{body}\n\n{link}\n",
  }

  receipt = rate.try_charge(mail_rate, notice.mailbox(), 1) else fail jobs.again_in(mail_rate.per)
  with mail.Transport = mailer.relay {
    jobs.require_sent(mail.try_send("", message)) catch failure {
      rate.refund(mail_rate, take receipt)
      fail failure
    }
  }

  rate.commit(take receipt)
}

// Returns the subject and the text, or none if the notice is no longer true.
fn words_for(hire: Hire, notice: Notice) -> (Text, Text)? {
  quote = hire.quote()
  id = notice.builder_id
  (share, total) = (money(quote.due_from(id)), money(quote.total))
  match notice.occasion {
    :agree_again if hire.has_days(id) and not hire.agreed.has(id) => (
      "Please check your share again",
      "The days or rates have changed, so everyone has to agree again. Your share is now {share}.",
    )
    :ready_to_book if hire.has_everyone_agreed() and not hire.is_booked => (
      "Your hire is ready to book",
      "Everyone has agreed, so you can book it with the supplier for {total}.",
    )
    :booked if hire.is_booked and hire.has_days(id) => (
      "Your hire is booked",
      "It's booked, and your share is {share}. The link has your days, and how to pay.",
    )
    else => none
  }
}
