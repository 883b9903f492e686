// The mail that shows that an address is someone's: a code to join, and a link to choose a
// password.
import calls
import error
import logging
import smtp
import server/email_codes
import server/jobs
import server/members
import server/password_reset
import ./handover
import ./mail_settings { Mailer }

// Keeps someone from waiting for a mail that can't come.
pub fn check_can_send() {
  _ = read_settings() catch _ { fail calls.forbidden("This site can't send email yet.") }
}

pub fn read_settings() -> (Mailer, Href) { (mail_settings.mailer(), mail_settings.site_url()) }

// Sends the codes to join until the server stops. `send_links` logs what's wrong with the settings.
pub fn send_codes<D: email_codes.Database>(database: D) {
  (mailer, _) = read_settings() catch _ { return }
  email_codes.send_codes(database, (address, code) => send_code(mailer, address, code))
}

// If this fails, it's called again later, until the request is an hour old.
fn send_code(mailer: Mailer, address: smtp.Address, code: Str) {
  text: Text = "{code}\n\nEnter that code within an hour. {closing}"
  if send(mailer, address, "Your code to join", text) is some(reason) {
    fail handover.put_off(reason)
  }
}

// Sends the links to choose a password until the server stops.
pub fn send_links<D: members.Database>(database: D) {
  (mailer, site_url) = read_settings() catch e {
    logging.warn("nobody can join, be invited or reset a password, since mail can't be sent: {e}")
    return
  }

  password_reset.send_codes(
    database,
    (member, code) => send_link(mailer, site_url, member, code),
    goes_to_name: true,
  )
}

// Whoever gets this can set the member's password, so it goes only to the address that they sign in
// with.
fn send_link(mailer: Mailer, site_url: Href, member: members.Member, code: Str) {
  address = smtp.Address.parse_international(member.name)
    else fail jobs.give_up(error.other("a member's name isn't an address"))

  refusal = if member.invited {
    send(mailer, address, "You're invited", link_text(site_url, code, "a week of being invited"))
  } else {
    send(mailer, address, "Reset your password", link_text(site_url, code, "an hour"))
  }

  // This has to count as a failure, since only three days of those end a link's job.
  if refusal is some(reason) { fail error.other(reason) }
}

// A browser doesn't send what follows the # to any server, so the code stays out of access logs.
fn link_text(site_url: Href, code: Str, limit: Str) -> Text {
  link: Href = "{site_url}/reset#{code}"
  "{link}\n\nTo choose a password, open that link within {limit}. {closing}"
}

const closing = "If you didn't expect this email, ignore it.\n"

// Returns the reason for a refusal that's worth another try.
fn send(mailer: Mailer, address: smtp.Address, subject: Str, text: Str) -> LogLine? {
  message = smtp.Mail {
    sender: smtp.Mailbox { name: "", address: mailer.sender },
    to: [smtp.Mailbox { name: "", address }],
    subject,
    text,
  }

  // Stet sends only eight at a time, and the next has to go within a minute even if they all hang.
  match handover.send(mailer.relay, message, final_reply_timeout: 50s) {
    :taken => none
    :unknown_address => fail jobs.give_up(error.other("the relay knows no such address"))
    :refused(reason) => reason
  }
}
