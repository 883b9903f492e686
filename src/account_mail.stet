// The mail that shows that an address is someone's: a code to join, and a link to choose a
// password.
import error
import logging
import smtp
import server/email_codes
import server/jobs
import server/members
import server/password_reset
import ./handover
import ./mail_kinds { Kind }
import ./mail_settings { Mailer }

// Sends the codes to join until the server stops. `send_links` logs what's wrong with the settings.
pub fn send_codes<D: email_codes.Database>(database: D) {
  mailer = mail_settings.mailer() catch _ { return }
  email_codes.send_codes(
    database,
    (address, code) => send_code(mailer, address, code),
    lifetime: mail_kinds.code_to_join_lasts,
  )
}

fn send_code(mailer: Mailer, address: smtp.Address, code: Str) {
  text: Text = "{code}\n\nEnter that code within an hour. {closing}"
  send(mailer, :code_to_join, address, "Your code to join", text)
}

// Sends the links to choose a password until the server stops.
pub fn send_links<D: members.Database>(database: D) {
  mailer = mail_settings.mailer() catch e {
    logging.warn("nobody can join, be invited or reset a password, since mail can't be sent: {e}")
    return
  }

  password_reset.send_codes(
    database,
    (member, code) => send_link(mailer, member, code),
    goes_to_name: true,
  )
}

// Whoever gets this can set the member's password, so it goes only to the address that they sign in
// with.
fn send_link(mailer: Mailer, member: members.Member, code: Str) {
  address = smtp.Address.parse_international(member.name)
    else fail jobs.give_up(error.other("a member's name isn't an address"))

  (subject, limit) = if member.invited {
    ("You're invited", "a week of being invited")
  } else {
    ("Reset your password", "an hour")
  }

  send(mailer, :password_link, address, subject, link_text(mailer.site_url, code, limit))
}

// A browser doesn't send what follows the # to any server, so the code stays out of access logs.
fn link_text(site_url: Href, code: Str, limit: Str) -> Text {
  link: Href = "{site_url}/reset#{code}"
  "{link}\n\nTo choose a password, open that link within {limit}. {closing}"
}

const closing = "If you didn't expect this email, ignore it.\n"

fn send(mailer: Mailer, kind: Kind, address: smtp.Address, subject: Str, text: Str) {
  message = smtp.Mail {
    sender: smtp.Mailbox { name: "", address: mailer.sender },
    to: [smtp.Mailbox { name: "", address }],
    subject,
    text,
  }

  if handover.send(mailer.relay, kind, message) is :unknown_address {
    fail jobs.give_up(error.other("the relay knows no such address"))
  }
}
