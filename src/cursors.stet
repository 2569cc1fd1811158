// Writes a page's `next`, and reads it back as an `after`. A cursor is only a place in some order,
// so another search would start from there, and skip results without a word. So it gets a mark that
// ties it to its search:
//
//     CURSOR.MARK           results, where the cursor is the library's
//     LAST_ID.CURSOR.MARK   results, of just the curves up to that id
//     PART.MARK             parts, where the cursor is a part's name
import codec
import error
import json
import sha256
import server/db { Page, PageRequest }

// How one search writes its `next`.
pub type Form { prefix: Text = "", identity: Text }

pub fn of_results(search: Str) -> Form { Form { identity: search } }

// `attempts` counts the curves up to `last_id` that have a part. Ids aren't committed in order, and
// if another has turned up among those, an earlier `after` is refused.
pub fn of_results_up_to(search: Str, last_id: Int, attempts: Int) -> Form {
  Form { prefix: "{last_id}.", identity: json.encode((search, last_id, attempts)) }
}

// The identity differs from an earlier release's, whose cursor would be misread as a name.
pub fn of_parts(search: Str) -> Form { Form { identity: json.encode((search, "part")) } }

// Returns the id that `after` begins with, which `Form.unmarked` has yet to vouch for.
pub fn last_id_in(after: Str) -> Int {
  (id, some(_)) = after.cut('.') else fail wrong_search()
  id.to_int() else fail wrong_search()
}

// Turns the page's cursor into its `next`.
pub fn Form.marked<R>(self, take page: Page<R>) -> Page<R> {
  page.next = page.next.map(cursor => @prefix + @with_mark(cursor))
  page
}

// Turns any `after` back into its cursor, and fails if it isn't one that this search gave.
pub fn Form.unmarked(self, take wanted: PageRequest) -> PageRequest {
  after = wanted.after else return wanted
  marked = if @prefix.is_empty() { after[..] } else { after.cut('.').1 else fail wrong_search() }
  cursor = marked.cut_last('.').0
  if @with_mark(cursor) != marked { fail wrong_search() }
  PageRequest { after: copy cursor, limit: wanted.limit }
}

// The mark depends on nothing else, so any copy of the server can check it. It's against mistakes,
// and needs no key, since anyone who can search may read every result.
fn Form.with_mark(self, cursor: Str) -> Text {
  "{cursor}.{codec.hex(sha256.sha256(json.encode((cursor, @identity)))[..16])}"
}

fn wrong_search() -> error.Error {
  error.bad_request(
    "`after` isn't from this search: send the search that gave it, or start again",
    code: "wrong_search",
  )
}
