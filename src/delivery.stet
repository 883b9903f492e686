// Hands readers' mail to the relay. Each kind has a queue of its own, apart from account mail, so
// none waits for another.
import smtp
import server/backend { Tx }
import server/jobs { Queue }
import server/mail
import ./account_mail
import ./digest
import ./handover
import ./letters { Letter }
import ./mail_settings { Mailer }
import ./mailing { IssueMails, QueuedMail }
import ./reader { Fate }
import ./state { database, State }
import ./subscribing { Confirmations }

// A queue never gives up by itself, since it wouldn't tell our rows, and would keep the job for a
// month. Each handler ends its own.
const options = jobs.Options { give_up: :not_ever, try_timeout: mail.try_timeout }

pub data Message { to: Text, stop_code: Text, letter: Letter }

// ## Confirmations

// Anyone can type an address at which the relay hangs, so each address is paced by itself.
pub fn send_confirmations() {
  (mailer, site_url) = account_mail.read_settings() catch _ { return }
  Confirmations {}.run(
    database,
    :peer_per_owner,
    job => send_confirmation(mailer, site_url, job),
    save_confirmation,
    options: jobs.Options { ..options, max_concurrent: 32 },
  )
}

// Returns whether the relay took it.
fn send_confirmation(mailer: Mailer, site_url: Href, job: jobs.Job<Text>) -> Bool {
  message = confirmation(database.state(), site_url, job.value, Clock.now()) else return false
  hand_over(mailer, site_url, job.idempotency_key, message) is :sent
}

fn save_confirmation(edit db: State, edit tx: Tx, key: Text, was_sent: Bool) {
  if was_sent { subscribing.count_as_mailed(edit db, tx, key) }
}

// Returns none once its link wouldn't work.
pub fn confirmation(db: State, site_url: Href, key: Str, now: Moment) -> Message? {
  request = try db.requests.get(key)
  if not request.is_waiting(now) { return none }
  saved = db.readers.get(request.address) else panic("a request's address has a row")
  letter = letters.confirmation(site_url, subscribing.shown_topic(db, request.topic), request.code)
  Message { to: request.address, stop_code: saved.stop_code, letter }
}

// ## Issues

const retry_for = 72h

pub fn send_issues() {
  (mailer, site_url) = account_mail.read_settings() catch _ { return }
  IssueMails {}.run(
    database,
    :one_peer,
    job => send_issue(mailer, site_url, job),
    save_fate,
    options: options,
  )
}

fn send_issue(mailer: Mailer, site_url: Href, job: jobs.Job<QueuedMail>) -> Fate {
  message = issue_mail(database.state(), site_url, job.value) else return :dropped
  hand_over(mailer, site_url, job.idempotency_key, message) catch e {
    if Clock.now() - job.added_at < retry_for { fail e }
    :failed
  }
}

fn save_fate(edit db: State, edit _tx: Tx, queued: QueuedMail, fate: Fate) {
  (address, _) = db.readers.find(it => it.stop_key, queued.reader) else return
  mailing.settle(edit db, queued.number, address, fate)
}

// Returns none if the mail is no longer waiting.
pub fn issue_mail(db: State, site_url: Href, queued: QueuedMail) -> Message? {
  (address, saved) = try db.readers.find(it => it.stop_key, queued.reader)
  if not db.outbox.has((queued.number, address)) { return none }
  issue = digest.read_issue(db, queued.number) catch _ { panic("only a published issue is mailed") }
  letter = if saved.gets(:every_issue, queued.number) {
    letters.whole_issue(site_url, issue)
  } else {
    followed = issue.contents.stories.filter(it => {
      it.is_follow_up and saved.gets(:story(it.thread_id), queued.number)
    })

    letters.part_of_issue(site_url, issue, followed)
  }

  Message { to: address, stop_code: saved.stop_code, letter }
}

// ## The relay

// Fails if it's worth another try. Each try has the same `key`, so a mailbox can hide a second
// copy.
fn hand_over(mailer: Mailer, site_url: Href, key: Str, message: Message) -> Fate {
  domain = mailer.sender.as_str().cut('@').1 else panic("an address has a domain")
  address = smtp.Address.parse(message.to) else panic("smtp can send to every Email")
  one_click: Href = "{site_url}/unsubscribe/{message.stop_code}"
  outgoing = smtp.Mail {
    sender: smtp.Mailbox { name: "The Follow-Up", address: mailer.sender },
    to: [smtp.Mailbox { name: "", address }],
    subject: message.letter.subject,
    text: message.letter.text + letters.footer(site_url, message.stop_code),
    message_id: "{key}@{domain}",
    headers: [
      smtp.Header { name: "List-Unsubscribe", value: "<{one_click}>" },
      smtp.Header { name: "List-Unsubscribe-Post", value: "List-Unsubscribe=One-Click" },
    ],
  }

  match handover.send(mailer.relay, outgoing, final_reply_timeout: 10m) {
    :taken => :sent
    :unknown_address => :failed
    :refused(reason) => fail handover.put_off(reason)
  }
}
