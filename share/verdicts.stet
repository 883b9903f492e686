// How a thread turned out. A thread is open until its starter records something else. `past` is
// for what an earlier issue said, as in "Was open in No. 1".
pub table Verdict | label: Str        | past: Str {
  open            | "Open"            | "Was open"
  resolved        | "Resolved"        | "Was resolved"
  partly_resolved | "Partly resolved" | "Was partly resolved"
  fell_through    | "Fell through"    | "Had fallen through"
}

// The part of a change of outcome that the digest prints.
pub data Change { verdict: Verdict, recorded: Moment }
