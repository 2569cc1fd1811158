// A search can mean reading the whole ledger. So searches take turns, and leave connections for the
// spindles.
import error
import sql { Row }
import server/db
import server/slots
import ./access { Engineer }

const max_searches = 8  // half of the server's connections
const max_searches_each = 2

// A person's own limit comes first, so their waiting searches hold nothing that others need.
pub fn as_search<R>(engineer: Engineer, search: fn() -> R fails error.Error) -> R {
  slots.run_when_free("searches of {engineer.id}", () => max_searches_each, 20s, () => {
    slots.run_when_free("searches", () => max_searches, 20s, search)
      else fail error.new(503, "too many searches are running", code: "busy")
  }) else fail error.new(429, "wait for one of your searches to end", code: "too_many_searches")
}

// A lookup takes its turn as a search does. It keeps that while `show` makes its reply, which can
// take as long as the reading.
pub fn look_up<R: Row, T: Owned>(
  engineer: Engineer,
  statement: sql.Statement<R>,
  show: fn([R]) -> T fails error.Error,
) -> T {
  as_search(engineer, () => show(db.all<R>(statement)))
}

// Bounds the memory that one person's slow downloads can hold.
const max_downloads_each = 4

pub fn as_download(engineer: Engineer, download: fn() fails error.Error) {
  slots.run_when_free("downloads of {engineer.id}", () => max_downloads_each, 20s, download)
    else fail error.new(429, "wait for one of your downloads to end", code: "too_many_downloads")
}
