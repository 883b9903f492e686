// How many threads an editor may pick for one issue. Follow-ups come on top of these.
pub const max_picks = 6

// The most characters that an editor may write about one thread.
pub const max_line_length = 300
