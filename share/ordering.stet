// The server moves a pick with this, and so does the page while it waits for the answer.

// Puts `id` in front of `ahead_of`, or last if that isn't in the list.
pub fn move(edit ids: List<Text>, id: Str, ahead_of: Str?) {
  if ahead_of == id { return }
  from = ids.find(id) else return
  moved = ids.remove(from)
  ids.insert(ids.find_where(other => other == ahead_of) else ids.size, moved)
}
