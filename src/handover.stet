// Hands one mail to the relay, and reads its answer. Every kind of mail goes through here.
import error
import logging
import smtp
import server/jobs
import server/mail

// A refusal's cause can be a guess, so any but an unknown address is worth another try. Its reason
// has the relay's codes and not its words, which may quote the address.
pub type Answer = taken | unknown_address | refused(reason: LogLine)

// An address at which the relay hangs takes up one of its queue's places for this long.
const command_timeout = 30s

// Fails if the relay is down, turns us away or doesn't answer, which has a queue go easy on it.
// `final_reply_timeout` is for once it has the whole mail, when giving up may send a second copy.
pub fn send(relay: mail.Relay, message: smtp.Mail, final_reply_timeout: Duration) -> Answer {
  sent = mail.send(relay, message, mail.Options { command_timeout, final_reply_timeout })
  if sent is :rejected(receipt) and is_unknown_address(receipt) { return :unknown_address }

  is_refused = sent is :rejected(_) or (sent is :retry(receipt) and is_about_this_mail(receipt))
  verdict = mail.verdict(sent)
  if is_refused and verdict is :give_up(reason, _) | :retry(reason) | :busy(reason) {
    return :refused("{reason}")
  }

  jobs.require_sent(verdict)
  :taken
}

// Fail with this to try a refused mail again. A queue doesn't count it as a failure, so it neither
// slows down other mail nor ever gives this one up.
pub fn put_off(reason: LogLine) -> error.Error {
  logging.warn("a mail will be tried again: {reason}")
  jobs.again_in(5m)
}

// A reply's status is its first word (RFC 2034).
fn is_unknown_address(receipt: mail.Receipt) -> Bool {
  is_about_this_mail(receipt) and receipt.message.words().list().first() is some("5.1.1" | "5.1.2")
}

// Whether the relay replied once it had heard the recipient.
fn is_about_this_mail(receipt: mail.Receipt) -> Bool {
  receipt.code != 0 and receipt.stage is :recipients | :data | :end_of_data
}
