// How a thread turned out. A thread is open until its starter records something else.
pub table Verdict | label: Str {
  open            | "Open"
  resolved        | "Resolved"
  partly_resolved | "Partly resolved"
  fell_through    | "Fell through"
}

// The part of a change of outcome that the digest prints.
pub data Change { verdict: Verdict, recorded: Moment }
