// Compares drawn searches of a drawn ledger with a plain reading of SPEC.md and README.md. The
// model uses none of the server's code, nor the library's filters, so that they share no mistake.
import big
import json
import keys { FakeKeys }
import random { Rng }
import time
import server/scenarios { TestClient, move_clock }
import ./lists { all_pages, rows_in }
import ./steps {
  at, curve, moment_at, new_spindle, on_part, pick, save_search, signed_in, with_server, withdraw,
}

with scenarios
with Keys, KeyChecks = FakeKeys.with_keys([("DATABASE_URL", "".bytes)])

// ## The ledger

// A count of the 40th decimal place.
type Reading = big.Integer

fn power_of_ten(exponent: Size) -> big.Integer { big.Integer.from_int(10).pow(exponent) }

// In full, with three places, and more only where it needs them.
fn written(reading: Reading) -> Text {
  var digits = reading.abs().decimal().pad_start(41, '0')
  digits.insert(digits.size - 40, ".")
  for _ in 3..40 {
    if digits.ends_with("0") { _ = digits.pop() }
  }

  if reading.negative { "-{digits}" } else { digits }
}

type Limit = Decimal(3)

fn as_reading(limit: Limit) -> Reading { power_of_ten(37).mul_int(limit.units) }

data Range { low: Limit, high: Limit }

fn Range.has(self, reading: Reading) -> Bool {
  reading.compare(as_reading(@low)) >= 0 and reading.compare(as_reading(@high)) <= 0
}

// It's withdrawn just after `end`, which is well clear of every tightening.
data Window {
  joint: Text,
  number: Int,
  start: Text,
  torque: Range,
  angle: Range,
  end: Text? = none,
}

const wide = Range { low: 40, high: 50 }
const narrow = Range { low: 45.5, high: 50.001 }
const signed = Range { low: -9, high: 100 }
const point = Range { low: 50, high: 50 }

// In order of publication. The hub's third replaces its second, and its fourth comes before both.
// Its fifth never takes effect, and its sixth brings its third back when it's withdrawn.
const windows: List<Window> = [
  Window { joint: "hub", number: 1, start: "10:00", torque: wide, angle: signed },
  Window { joint: "hub", number: 2, start: "11:00", torque: point, angle: wide },
  Window { joint: "axle", number: 1, start: "10:30", torque: signed, angle: wide },
  Window { joint: "hub", number: 3, start: "11:00", torque: narrow, angle: signed },
  Window { joint: "hub", number: 4, start: "10:30", torque: wide, angle: narrow },
  Window { joint: "hub", number: 5, start: "10:00", torque: point, angle: point, end: "09:15" },
  Window { joint: "hub", number: 6, start: "11:30", torque: wide, angle: wide, end: "11:45" },
]

// Hub has no window, and differs from hub only by its case.
const joints: List<Text> = ["hub", "hub", "hub", "axle", "Hub"]
const spindles: List<Text> = ["s_1", "sx1"]
const parts: List<Text> = ["a", "B", "b_1"]
const times: List<Text> = ["00:00", "09:30", "10:00", "10:30", "11:00", "11:30", "12:00"]

fn Window.verdict(self, torque: Reading, angle: Reading) -> Text {
  if @torque.has(torque) and @angle.has(angle) { "ok" } else { "failed" }
}

fn window_at(joint: Str, when: Moment) -> Window? {
  begun = windows.filter(window => window.joint == joint and moment_at(window.start) <= when)
  kept = begun.filter(window => not (window.end is some(end) and moment_at(end) < when))
  kept.sorted_by(window => moment_at(window.start)).last()
}

// The value of one field. It's `empty` if the curve is unjudged or has no part.
type Cell = empty | bool(Bool) | int(Int) | reading(Reading) | time(Moment) | text(Text)

fn Cell.in_csv(self) -> Text {
  match self {
    :empty => ""
    :bool(is_true) => "{is_true}"
    :int(number) => "{number}"
    :reading(reading) => written(reading)
    :time(when) => "{when}"
    :text(text) => text
  }
}

// Orders the cells of one field, with an empty one last.
fn Cell.rank(self) -> (Bool, Int, Text) {
  match self {
    :empty => (true, 0, "")
    :bool(is_true) => (false, if is_true { 1 } else { 0 }, "")
    :int(number) => (false, number, "")
    // This gives every reading the same number of digits, and no sign.
    :reading(reading) => (false, 0, reading.add(power_of_ten(50).mul_int(5)).decimal())
    :time(when) => (false, when.micros(), "")
    :text(text) => (false, 0, text)
  }
}

const fields: List<Text> = [
  "id", "spindle", "joint", "tightened_at", "received_at", "final_torque", "final_angle",
  "verdict", "version", "min_torque", "max_torque", "min_angle", "max_angle", "part", "position",
  "superseded",
]

const first_limit = 9
const after_limits = 13

// `cells` has one for each of `fields`.
data Curve { id: Int, joint: Text, torque: Reading, angle: Reading, cells: List<Cell> }

// A verdict, a version's number and its limits.
fn judged_cells(judge: Window?, torque: Reading, angle: Reading) -> List<Cell> {
  window = judge else return [:text("unjudged"), :empty, :empty, :empty, :empty, :empty]
  [
    :text(window.verdict(torque, angle)),
    :int(window.number),
    :reading(as_reading(window.torque.low)),
    :reading(as_reading(window.torque.high)),
    :reading(as_reading(window.angle.low)),
    :reading(as_reading(window.angle.high)),
  ]
}

// On a limit, or one away from it in the third place, the last or any between.
fn near(edit rng: Rng, range: Range) -> Reading {
  places: [Int; 3] = [3, 40, rng.between(4, 39)]
  gap = power_of_ten(40 - pick(edit rng, places)).mul_int(pick(edit rng, [-1, 0, 0, 1]))
  as_reading(pick(edit rng, [range.low, range.high])).add(gap)
}

fn fill_ledger(edit rng: Rng, root: TestClient) -> List<Curve> {
  for window in windows {
    limits = json.object()
      .put("min_torque", window.torque.low)
      .put("max_torque", window.torque.high)
      .put("min_angle", window.angle.low)
      .put("max_angle", window.angle.high)
    version = json.object().object("limits", limits).put("effective_at", at(window.start))
    expect root.post("/joints/{window.joint}/versions", version.finish()).status() == 201
  }

  clients = spindles.map(name => new_spindle(root, name))
  for window in windows {
    end = window.end else continue
    move_clock(moment_at(end) - Clock.now())
    expect withdraw(root, window.number, window.joint).status() == 200
  }

  move_clock(1h)

  var curves = List<Curve>()
  while curves.size < 20 {
    (who, joint) = (rng.below(spindles.size), pick(edit rng, joints))
    when = moment_at(pick(edit rng, times)) + 1us * rng.between(-1, 1)
    judge = window_at(joint, when)
    aim = judge else pick(edit rng, windows)
    (torque, angle) = (near(edit rng, aim.torque), near(edit rng, aim.angle))

    var body = curve("{when}", written(torque), joint, written(angle))
    var place: List<Cell> = [:empty, :empty]
    if rng.chance(0.8) {
      (part, position) = (pick(edit rng, parts), rng.between(1, 2))
      body = on_part(body, part, position)
      place = [:text(part), :int(position)]
    }

    reply = clients[who].post("/spindles/{spindles[who]}/curves", body)
    id = reply.int_at("id")
    if curves.any(curve => curve.id == id) { continue }

    received_at = time.parse(reply.text_at("received_at")) else panic("it's a time")
    sent: List<Cell> = [
      :int(id),
      :text(spindles[who]),
      :text(joint),
      :time(when),
      :time(received_at),
      :reading(torque),
      :reading(angle),
    ]
    cells = sent + judged_cells(judge, torque, angle) + place
    curves.push(Curve { id, joint, torque, angle, cells })
  }

  curves.map(curve => {
    is_superseded = curves.any(other => supersedes(other, curve))
    Curve { ..curve, cells: curve.cells + [:bool(is_superseded)] }
  })
}

fn Curve.cell(self, field: Str) -> Cell { @cells[fields.find(field) else panic("it's a field")] }

// Every curve here arrives within a day of its date, so its clock can be believed, and any that's
// dated later arrived after it was tightened. parts_model.tests has the clocks that are wrong.
fn supersedes(later: Curve, earlier: Curve) -> Bool {
  earlier.cell("part") is not :empty
    and ["part", "joint", "position"].all(field => later.cell(field) == earlier.cell(field))
    and later.cell("tightened_at").rank() > earlier.cell("tightened_at").rank()
}

// ## Searches

// A filter as an engineer writes it, and the ids of the curves that it should find.
data Condition { text: Text, ids: List<Int> }

fn condition(take text: Text, curves: [Curve], holds: fn(Curve) -> Bool) -> Condition {
  Condition { text, ids: curves.filter(holds).map(curve => curve.id) }
}

fn Cell.in_filter(self) -> Text {
  match self {
    :empty => "null"
    :text(text) => "'{text}'"
    else => @in_csv()
  }
}

const operators: List<Text> = ["=", "!=", "<", "<=", ">", ">="]

fn holds(cell: Cell, operator: Str, value: Cell) -> Bool {
  if operator == "=" { return cell == value }
  if operator == "!=" { return cell != value }
  if cell is :empty { return false }
  (operator.has('<') and cell.rank() < value.rank())
    or (operator.has('>') and cell.rank() > value.rank())
    or (operator.has('=') and cell == value)
}

// Its values come from the ledger, so that some curve is always exactly on the boundary.
fn draw_comparison(edit rng: Rng, curves: [Curve]) -> Condition {
  field = rng.below(fields.size)
  (name, value) = (fields[field], pick(edit rng, curves).cells[field])
  other = pick(edit rng, curves).cells[field]

  if value is :text(_) and rng.chance(0.3) {
    part = pick(edit rng, ["HU", "_", "s_", "l", "%"])
    if rng.chance(0.5) {
      return condition("{name} contains '{part}'", curves, curve => {
        curve.cells[field].in_csv().lower_ascii().contains(part.lower_ascii())
      })
    }

    return condition("{name} starts_with '{part}'", curves, curve => {
      curve.cells[field].in_csv().lower_ascii().starts_with(part.lower_ascii())
    })
  }

  if value is not :empty and other is not :empty and rng.chance(0.2) {
    return condition("{name} in ({value.in_filter()}, {other.in_filter()})", curves, curve => {
      curve.cells[field] == value or curve.cells[field] == other
    })
  }

  // A null can only come after the first two, and results.tests has the refusal of another.
  operator = operators[rng.below(if value is :empty { 2 } else { operators.size })]
  condition("{name} {operator} {value.in_filter()}", curves, curve => {
    holds(curve.cells[field], operator, value)
  })
}

// The ledger's times are on the middle two of these days.
const dates: List<Text> = ["2027-02-27", "2027-02-28", "2027-03-01", "2027-03-02"]

// A time in UTC begins with its date, and dates sort as text.
fn Cell.date(self) -> Cell { :text(@in_csv()[..10]) }

// A date is compared with the date of a curve's time, whatever the time of day.
fn draw_date_comparison(edit rng: Rng, curves: [Curve]) -> Condition {
  (name, date) = (pick(edit rng, ["tightened_at", "received_at"]), pick(edit rng, dates))
  if rng.chance(0.25) {
    other: Cell = if rng.chance(0.5) {
      :text(pick(edit rng, dates))
    } else {
      pick(edit rng, curves).cell(name)
    }

    return condition("{name} in ({date}, {other.in_csv()})", curves, curve => {
      own = curve.cell(name)
      own.date() == :text(date) or own.date() == other or own == other
    })
  }

  operator = pick(edit rng, operators)
  if rng.chance(0.5) {
    return condition("{date} {operator} {name}", curves, curve => {
      holds(:text(date), operator, curve.cell(name).date())
    })
  }

  condition("{name} {operator} {date}", curves, curve => {
    holds(curve.cell(name).date(), operator, :text(date))
  })
}

fn draw_condition(edit rng: Rng, curves: [Curve], depth: Int) -> Condition {
  if depth == 0 or rng.chance(0.3) {
    if rng.chance(0.2) { return draw_date_comparison(edit rng, curves) }
    return draw_comparison(edit rng, curves)
  }

  (a, b) =
    (draw_condition(edit rng, curves, depth - 1), draw_condition(edit rng, curves, depth - 1))
  match rng.below(3) {
    0 => condition("not ({a.text})", curves, curve => not a.ids.has(curve.id))
    1 => condition("({a.text}) and ({b.text})", curves, curve => {
      a.ids.has(curve.id) and b.ids.has(curve.id)
    })
    else =>
      condition("{a.text} or {b.text}", curves, curve => a.ids.has(curve.id) or b.ids.has(curve.id))
  }
}

data SortKey { field: Int, is_descending: Bool }

fn draw_sort(edit rng: Rng) -> List<SortKey> {
  chosen = rng.sample(List.filled_by(fields.size, i => i), rng.below(3))
  chosen.map(field => SortKey { field, is_descending: rng.chance(0.5) })
}

fn sort_text(sort: [SortKey]) -> Text {
  sort.map(key => "{if key.is_descending { "-" } else { "" }}{fields[key.field]}").join(",")
}

// Curves that tie may come in either order.
fn may_precede(first: Curve, second: Curve, sort: [SortKey]) -> Bool {
  for key in sort {
    (a, b) = (first.cells[key.field].rank(), second.cells[key.field].rank())
    if a != b { return (a < b) != key.is_descending }
  }

  true
}

// A request, and what it should find. `judge` is the version of a re-judging.
data Search { path: Text, query: Text, judge: Window?, found: List<Curve>, sort: List<SortKey> }

fn draw_search(edit rng: Rng, root: TestClient, curves: [Curve]) -> Search {
  var path = "/results", query = "", found = copy curves, sort = List<SortKey>()

  if rng.chance(0.3) {
    saved = draw_condition(edit rng, curves, 1)
    sort = draw_sort(edit rng)
    expect save_search(root, "mine", saved.text, sort_text(sort)) == 204
    query += "&saved=mine"
    found.retain(curve => saved.ids.has(curve.id))
  }

  if rng.chance(0.8) {
    filter = draw_condition(edit rng, curves, 2)
    query += "&filter={filter.text.percent_encode()}"
    found.retain(curve => filter.ids.has(curve.id))
  }

  own_sort = draw_sort(edit rng)
  if not own_sort.is_empty() {
    query += "&sort={sort_text(own_sort)}"
    sort = own_sort
  }

  by_time = fields.find("tightened_at") else panic("it's a field")
  if sort.is_empty() { sort = [SortKey { field: by_time, is_descending: false }] }

  judge = if rng.chance(0.4) { some(pick(edit rng, windows)) } else { none }
  if judge is some(window) {
    path = "/joints/{window.joint}/versions/{window.number}/rejudged"
    found.retain(curve => curve.joint == window.joint)
    if rng.chance(0.6) {
      wanted = pick(edit rng, ["ok", "failed"])
      query += "&rejudged={wanted}"
      found.retain(curve => window.verdict(curve.torque, curve.angle) == wanted)
    }
  }

  Search { path, query, judge, found, sort }
}

// ## The comparison

// A page has no limits, so of a re-judging's columns it has just the first two.
fn Search.line_of(self, curve: Curve, is_page: Bool) -> Text {
  rejudged = if @judge is none { [] } else { judged_cells(@judge, curve.torque, curve.angle) }
  cells = if is_page {
    copy curve.cells[..first_limit] + rejudged.first_items(2)
  } else {
    copy curve.cells[..after_limits] + rejudged
  }

  (cells + curve.cells[after_limits..]).map(cell => cell.in_csv()).join(",")
}

// Writes each item as a line of CSV, where a null is empty.
fn Search.read_pages(self, root: TestClient, limit: Int) -> List<Text> {
  var names = copy fields[..first_limit]
  if @judge is not none { names += ["rejudged.verdict", "rejudged.version"] }
  names.extend(fields[after_limits..])

  pages = all_pages(root, "{@path}?{@query}", () => limit)
  pages.flat_map(page => rows_in(page, names)).map(line => line.replace("null", ""))
}

fn Search.check(self, lines: [Text], is_page: Bool) {
  request = "{@path}?{@query}"  // so that a failure shows it
  expect (request, lines.sorted())
    == (request, @found.map(curve => @line_of(curve, is_page)).sorted())

  in_order = lines.filter_map(line => @found.first_where(curve => @line_of(curve, is_page) == line))
  for i in 1..in_order.size {
    expect (request, may_precede(in_order[i - 1], in_order[i], @sort)) == (request, true)
  }
}

test "pages and exports have what a plain reading finds, in its order" (seed: Int) {
  set_time_limit(5m)
  with_server(() => {
    var rng = random.new(seed)
    root = signed_in("root")
    curves = fill_ledger(edit rng, root)

    for _ in 0..20 {
      search = draw_search(edit rng, root, curves)
      search.check(search.read_pages(root, limit: pick(edit rng, [1, 3, 7])), is_page: true)

      // A row that has a minus sign is sent with its cells in quotes.
      file = root.get("{search.path}.csv?{search.query}").body
      search.check(file.lines()[1..].map(line => line.replace(`"`, "")), is_page: false)
    }
  })
}
