// What's saved in place of words that an editor has taken down.
pub const title = "Title removed"
pub const note = "Note removed"
pub const name = "Name removed"
