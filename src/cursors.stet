// Ties a page's `next` to the search that gave it. The library's cursor is only a place in some
// order, so another search would start from there, and skip results without a word.
import codec
import json
import sha256

// The mark depends on nothing else, so any copy of the server can check it. It's against mistakes,
// and needs no key, since anyone who can search may read every result.
pub fn marked(cursor: Str, search: Str) -> Text {
  "{cursor}.{codec.hex(sha256.sha256(json.encode((cursor, search)))[..16])}"
}

// Returns the library's cursor, or none if `after` isn't one that this search gave.
pub fn unmarked(after: Str, search: Str) -> Text? {
  cursor = after.cut_last('.').0
  if marked(cursor, search) == after { copy cursor } else { none }
}
