// How the desk is sorted until someone picks a column. The server sorts by this, and the page marks
// that column.

// Whoever has waited longest comes first. Any other list begins with the newest.
pub fn default_sort(lists_waiting: Bool) -> Str {
  if lists_waiting { "complaint" } else { "-complaint" }
}
