// Runs the two queues of readers' mail: links to confirm, and issues.
import smtp
import server/backend { Tx }
import server/jobs { Queue }
import server/mail
import ./digest
import ./handover { Answer }
import ./letters { Letter }
import ./mail_kinds { Kind }
import ./mail_settings { Mailer }
import ./mailing { IssueMails, QueuedMail }
import ./reader { Fate }
import ./state { database, State }
import ./subscribing { Confirmations }

// A queue never gives up by itself, since it wouldn't tell our rows, and would keep the job for a
// month. Each handler ends its own.
const options = jobs.Options { give_up: :not_ever, try_timeout: mail.try_timeout }

pub data Message { to: Text, stop_code: Text, letter: Letter }

// ## Confirmations

// Anyone can type an address at which the relay hangs, so each address is paced by itself.
pub fn send_confirmations() {
  mailer = mail_settings.mailer() catch _ { return }
  Confirmations {}.run(
    database,
    :peer_per_owner,
    job => send_confirmation(mailer, job),
    save_confirmation,
    options: jobs.Options { ..options, max_concurrent: mail_kinds.links_to_confirm_at_once },
  )
}

// Returns whether the relay took it.
fn send_confirmation(mailer: Mailer, job: jobs.Job<Text>) -> Bool {
  message =
    confirmation(database.state(), mailer.site_url, job.value, Clock.now()) else return false
  send(mailer, :link_to_confirm, job.idempotency_key, message) is :taken
}

fn save_confirmation(edit db: State, edit tx: Tx, key: Text, was_sent: Bool) {
  if was_sent { subscribing.count_as_mailed(edit db, tx, key) }
}

// Returns none once its link wouldn't work.
pub fn confirmation(db: State, site_url: Href, key: Str, now: Moment) -> Message? {
  request = try db.requests.get(key)
  if not request.is_waiting(now) { return none }
  saved = db.readers.get(request.address) else panic("a request's address has a row")
  letter = letters.confirmation(site_url, subscribing.shown_topic(db, request.topic), request.code)
  Message { to: request.address, stop_code: saved.stop_code, letter }
}

// ## Issues

pub fn send_issues() {
  mailer = mail_settings.mailer() catch _ { return }
  IssueMails {}.run(
    database,
    :one_peer,
    job => send_issue(mailer, job),
    save_fate,
    options: options,
  )
}

fn send_issue(mailer: Mailer, job: jobs.Job<QueuedMail>) -> Fate {
  message = issue_mail(database.state(), mailer.site_url, job.value) else return :dropped
  answer = send(mailer, :issue, job.idempotency_key, message) catch e {
    if Clock.now() - job.added_at < mail_kinds.issue_is_tried_for { fail e }
    return :failed
  }

  if answer is :taken { :sent } else { :failed }
}

fn save_fate(edit db: State, edit _tx: Tx, queued: QueuedMail, fate: Fate) {
  (address, _) = db.readers.find(it => it.stop_key, queued.reader) else return
  mailing.settle(edit db, queued.number, address, fate)
}

// Returns none if the mail is no longer waiting.
pub fn issue_mail(db: State, site_url: Href, queued: QueuedMail) -> Message? {
  (address, saved) = try db.readers.find(it => it.stop_key, queued.reader)
  if not db.outbox.has((queued.number, address)) { return none }
  issue = digest.read_issue(db, queued.number) catch _ { panic("only a published issue is mailed") }
  letter = if saved.gets(:every_issue, queued.number) {
    letters.whole_issue(site_url, issue)
  } else {
    followed = issue.contents.stories.filter(it => {
      it.is_follow_up and saved.gets(:story(it.thread_id), queued.number)
    })

    letters.part_of_issue(site_url, issue, followed)
  }

  Message { to: address, stop_code: saved.stop_code, letter }
}

// ## Both kinds

// Each try has the same `key`, so a mailbox can hide a second copy.
fn send(mailer: Mailer, kind: Kind, key: Str, message: Message) -> Answer {
  domain = mailer.sender.as_str().cut('@').1 else panic("an address has a domain")
  address = smtp.Address.parse(message.to) else panic("smtp can send to every Email")
  one_click: Href = "{mailer.site_url}/unsubscribe/{message.stop_code}"
  outgoing = smtp.Mail {
    sender: smtp.Mailbox { name: "The Follow-Up", address: mailer.sender },
    to: [smtp.Mailbox { name: "", address }],
    subject: message.letter.subject,
    text: message.letter.text + letters.footer(mailer.site_url, message.stop_code),
    message_id: "{key}@{domain}",
    headers: [
      smtp.Header { name: "List-Unsubscribe", value: "<{one_click}>" },
      smtp.Header { name: "List-Unsubscribe-Post", value: "List-Unsubscribe=One-Click" },
    ],
  }

  handover.send(mailer.relay, kind, outgoing)
}
