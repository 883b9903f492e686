// Hands one mail to the relay, and reads its answer. Every kind of mail goes through here.
import error
import logging
import smtp
import server/jobs
import server/mail
import ./mail_kinds { Kind }

// These are the two answers that end a mail. The cause of any other refusal can be a guess.
pub type Answer = taken | unknown_address

// Fails if the mail is worth another try. A job that passes the failure on is then run again.
pub fn send(relay: mail.Relay, kind: Kind, message: smtp.Mail) -> Answer {
  timeouts = mail.Options {
    command_timeout: mail_kinds.command_timeout,
    final_reply_timeout: kind.acceptance_timeout,
  }

  sent = mail.send(relay, message, timeouts)
  match sent {
    :rejected(receipt) if is_unknown_address(receipt) => :unknown_address
    :rejected(_) => fail refusal(kind, sent)
    :retry(receipt) if is_about_this_mail(receipt) => fail refusal(kind, sent)
    else => {
      // This fails if the relay is down, turns us away or doesn't answer, which has the whole queue
      // go easy on it.
      jobs.require_sent(mail.verdict(sent))
      :taken
    }
  }
}

// A reply's status is its first word (RFC 2034).
fn is_unknown_address(receipt: mail.Receipt) -> Bool {
  is_about_this_mail(receipt) and receipt.message.words().list().first() is some("5.1.1" | "5.1.2")
}

// Whether the relay replied once it had heard the recipient.
fn is_about_this_mail(receipt: mail.Receipt) -> Bool {
  receipt.code != 0 and receipt.stage is :recipients | :data | :end_of_data
}

// The failure that has just this mail tried again.
fn refusal(kind: Kind, take sent: mail.SendResult) -> error.Error {
  reason = reason_for(sent)

  // This one has to count as a failure, since only three days of those end its job.
  if kind == :password_link { return error.other(reason) }

  // A queue doesn't count this one, so it neither slows down other mail nor ever gives this up.
  logging.warn("a mail will be tried again: {reason}")
  jobs.again_in(mail_kinds.wait_after_refusal)
}

// This has the relay's codes and not its words, which may quote the address.
fn reason_for(take refused: mail.SendResult) -> LogLine {
  match mail.verdict(refused) {
    :give_up(reason, _) | :retry(reason) | :busy(reason) | :outcome_unknown(reason) => "{reason}"
    :done(_) => panic("a mail that was refused wasn't sent")
  }
}
