// The router ignores a parameter that a route doesn't read, and a request is then taken for
// another: a version whose `effective_at` is in the URL would take effect at once.
import error
import url
import server/http { Request }

pub fn of(request: Request) -> List<url.Param> {
  url.parse_query(request.target().cut('?').1 else "")
}

// No curve should be lost over a parameter, and the other two only begin and end a session.
const routes_that_ignore: List<Text> = [
  "POST /spindles/:spindle/curves",
  "POST /login",
  "POST /logout",
]

// The usual order of a request's checks, with one more: any other route that saves refuses a
// parameter. Every request comes through here, so that covers routes that are added later.
pub data RefusedOnChanges {}

pub RefusedOnChanges is http.Order<Text> {
  fn answer(self, edit arrived: http.Arrived<Text>, steps: http.OrderSteps<Text>) -> http.Response {
    arrived.require_path()
    route = arrived.require_route()
    if route.writes
        and not of(arrived.request()).is_empty()
        and not routes_that_ignore.has("{route.method} {arrived.pattern(route)}") {
      arrived.require_caller()
      fail error.bad_request(
        "this request takes no parameters in its URL: put what it needs in its body",
        code: "unknown_parameter",
      )
    }

    arrived.run(steps, route)
  }
}
