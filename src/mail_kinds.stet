// The kinds of mail, and how long each is tried and waited for. Each has a queue of its own, so
// none waits for another. README.md gives the delays that follow, and hangs.tests checks them.

// `acceptance_timeout` is how long the relay may take to answer once it has the whole mail. Giving
// up then may send a second copy, so readers' mail is patient. But Stet sends account mail only
// eight at a time, and the next has to go within a minute even if they all hang.
pub table Kind    | acceptance_timeout: Duration {
  code_to_join    | 50s
  password_link   | 50s  // an invitation, or a link to reset a password
  link_to_confirm | 10m
  issue           | 10m
}

// How long the relay may take over any earlier answer. An address at which it hangs takes up one of
// its queue's places for this long.
pub const command_timeout = 30s

// Anyone can type such an address, so this queue has more places than Stet's usual eight.
pub const links_to_confirm_at_once = 32

pub const wait_after_refusal = 5m

// A code to join or a link to confirm is tried for as long as it would work. A password link has no
// line here, since Stet's own queue gives it up after three days of failures.
pub const code_to_join_lasts = 1h
pub const link_to_confirm_lasts = 24h
pub const issue_is_tried_for = 72h
