// How many threads an editor may pick for one issue. Follow-ups come on top of these.
pub const max_picks = 6
