// Helpers that read the lists in replies.
import json
import server/scenarios { Reply, TestClient }

pub fn ids_in(page: Reply) -> List<Int> {
  List.filled_by(page.int_at("items.size"), i => page.int_at("items.{i}.id"))
}

// Each item's `field` as JSON. Like `list`, it's a path, such as `rejudged.verdict`.
pub fn values_in(reply: Reply, field: Str, list: Str = "items") -> List<Text> {
  parsed = json.parse(reply.json_at(list))
  parsed.root().items().map(item => value_at(item, field))
}

// Writes each item's `fields` as a line of CSV, or with none given, all that it has.
pub fn rows_in(reply: Reply, fields: [Text] = [], list: Str = "items") -> List<Text> {
  parsed = json.parse(reply.json_at(list))
  parsed.root().items().map(item => {
    values = if fields.is_empty() {
      item.entries().map(field => field.value.json())
    } else {
      fields.map(field => value_at(item, field))
    }

    values.join(",").replace(`"`, "")
  })
}

fn value_at(item: json.Node, path: Str) -> Text {
  (name, rest) = path.cut('.')
  value = item.get(name) else panic("each item has the field")
  if rest is some(inner) { value_at(value, inner) } else { value.json() }
}

// Follows `next` to the end, and asks `next_limit` for each page's size. Every page has to keep to
// that, come within 10 s, and get further. `search` is a path and a query, with its `?`.
pub fn all_pages(engineer: TestClient, search: Str, next_limit: fn() -> Int) -> List<Reply> {
  var pages = List<Reply>(), after = "", used = Set<Text>()
  loop {
    (limit, asked) = (next_limit(), Clock.now())
    page = engineer.get("{search}&limit={limit}&after={after}")
    expect (search, page.status(), Clock.now() - asked < 10s) == (search, 200, true)
    expect page.int_at("items.size") <= limit
    pages.push(page)
    used.add(after)

    after = json.parse(page.body).at("next").opt_text() else return pages
    expect not used.has(after)
  }
}
