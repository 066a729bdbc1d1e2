// The mail that tells a builder when a hire needs them, or has changed under them.
import json { Json }
import logging
import smtp
import server/backend { Tx }
import server/jobs
import server/mail
import server/rate
import ./letters
import ./mail_settings { Mailer }
import ./news { Item, Mailbox, News, Occasion }
import ./state { State, database }

// The job of sending what's in a mailbox. A mailbox with news has just one, so its mails go in
// order. Only a job that an earlier release queued has an `occasion`, which is its news.
data Notice { hire_id: Text, builder_id: Text, occasion: Occasion? = none }
Notice is Json { is_saved = true }

data Notices {}

Notices is jobs.Queue {
  name = "notices"
  Value = Notice
}

// A builder's mail about one hire is queued and counted under this.
fn Notice.owner(self) -> Text { "{@hire_id}/{@builder_id}" }

// Any builder can cause mail as often as they like, so past this it has to wait.
const mail_rate = rate.Rate { name: "notices", n: 1, per: 10m, burst: 5 }

// Nobody is told about what they did themselves.
pub fn queue(edit db: State, edit tx: Tx, hire_id: Str, builder_ids: [Text], news: News) {
  claim identical(db.hires, old db.hires) and identical(db.names, old db.names)

  for builder_id in builder_ids {
    if builder_id == tx.user_id { continue }
    var mailbox = db.mailboxes.get((hire_id, builder_id)) else Mailbox {}
    mailbox.add(Item { id: tx.new_id(), news })
    db.mailboxes.put((hire_id, builder_id), mailbox)
    notice = Notice { hire_id, builder_id }
    if Notices {}.count_for(tx, notice.owner()) == 0 {
      Notices {}.add(edit tx, notice.owner(), notice)
    }
  }
}

// Runs until the server stops. account_mail.stet logs what's wrong with the settings.
pub fn send_queued() {
  mailer = mail_settings.mailer() catch _ { return }
  site_url = mail_settings.site_url() catch _ { return }
  Notices {}.run(
    database,
    :one_peer,
    job => send(mailer, site_url, job.value),
    forget,
    // Giving up on a job for its age would lose the news that has only just joined it.
    options: jobs.Options { give_up: :not_ever },
  )
}

// Returns the ids of the news that it has dealt with.
fn send(mailer: Mailer, site_url: Href, notice: Notice) -> List<Text> {
  (ids, letter) = compose(database.state(), site_url, notice)
  if letter is some(words) { deliver(mailer, notice, words) }
  ids
}

fn compose(db: State, site_url: Href, notice: Notice) -> (List<Text>, letters.Letter?) {
  Notice { hire_id, builder_id, occasion } = notice
  items = db.mailboxes.get((hire_id, builder_id))?.items else []
  var waiting = items.map(item => item.news)
  if occasion is some(earlier) and not waiting.any(it => it is :next_step(_)) {
    waiting.insert(0, :next_step(earlier))
  }

  (
    items.map(item => item.id),
    letters.write(db, site_url, hire_id, builder_id, waiting, Clock.now()),
  )
}

// Fails if it's to be tried again. A mail that can never go is logged and dropped.
fn deliver(mailer: Mailer, notice: Notice, letter: letters.Letter) {
  member = database.members().get(notice.builder_id) else return
  if member.disabled { return }
  address = smtp.Address.parse_international(member.name) else {
    logging.warn("a notice was dropped, since its reader's address isn't valid")
    return
  }

  message = smtp.Mail {
    sender: smtp.Mailbox { name: "One Digger", address: mailer.sender },
    to: [smtp.Mailbox { name: "", address }],
    subject: letter.subject,
    text: letter.text,
  }

  receipt = rate.try_charge(mail_rate, notice.owner(), 1)
    else fail jobs.again_in(rate.over_limit_error(mail_rate, notice.owner()).wait())
  with mail.Transport = mailer.relay {
    verdict = mail.try_send("", message)
    if verdict is :done(_) {
      rate.commit(take receipt)
    } else {
      rate.refund(mail_rate, take receipt)
    }

    if verdict is :give_up(refusal, _) {
      logging.warn("a notice was dropped, since the relay refused it: {refusal}")
    } else {
      jobs.require_sent(verdict)
    }
  }
}

// News that came while the mail was going stays for the next one.
fn forget(edit db: State, edit tx: Tx, notice: Notice, sent_ids: List<Text>) {
  key = (copy notice.hire_id, copy notice.builder_id)
  var mailbox = db.mailboxes.get(key) else return
  mailbox.forget(sent_ids)
  if mailbox.items.is_empty() {
    db.mailboxes.remove(key)
  } else {
    db.mailboxes.put(key, mailbox)
    Notices {}.add(edit tx, notice.owner(), Notice { ..notice, occasion: none })
  }
}
