// Exports that are too large to be sent at once, and names that a spreadsheet would misread.
import keys { FakeKeys }
import tasks
import server/scenarios {
  TestClient, kill, send_sigterm, set_peer, wait, write_bytes, write_bytes_until,
}
import ./plain_sql { insert_series, is_accepted }
import ./steps {
  at, curve, hired, log_in, moment_at, new_spindle, on_part, publish, signed_in, with_server,
}

with scenarios
with Keys, KeyChecks = FakeKeys.with_keys([("DATABASE_URL", "".bytes)])

// Their export is about 700 KB, which is several of the server's batches.
const curve_count = 4_000

// The names are as long as they may be, so that the export of parts is large too.
fn part_numbered(number: Int) -> Text { "{number}".pad_start(64, 'P') }

// Gives `scene` the admin and a spindle. The curves are a second apart from 06:00, in order of id,
// and each is on a part of its own.
fn with_large_ledger(scene: fn(TestClient, TestClient)) {
  with_server(() => {
    root = signed_in("root")
    s1 = new_spindle(root, "s1")
    expect is_accepted(insert_series(curve_count, moment_at("06:00"), part_numbered))
    _ = publish(root, 40)
    scene(root, s1)
  })
}

// Asks for an export and reads none of it, so the server sends its first rows and then has to wait.
fn begin_download(path: Str, connection: Str = "download", by: Str = "root") {
  token = log_in(by, "{by}'s password").text_at("token")
  headers = "host: 127.0.0.1\r\nauthorization: Bearer {token}\r\nconnection: close\r\n"
  expect write_bytes(connection, "GET {path} HTTP/1.1\r\n{headers}\r\n", 0s).body == ""
  wait(1s)
}

// `is_whole` is false if the last chunk never came, which is how a client knows that it broke off.
data Download { file: Text, is_whole: Bool }

fn finish_download(connection: Str = "download") -> Download {
  response = write_bytes_until(connection, "", 1m, _ => false).body
  expect response.starts_with("HTTP/1.1 200 ")

  var file = "", rest = response.cut_text("\r\n\r\n").1 else ""
  while rest.cut_text("\r\n") is (size_in_hex, some(chunk)) {
    size = Int(size_in_hex.parse_digits(16) else panic("a chunk begins with its size"))
    if size == 0 { return Download { file, is_whole: true } }
    file.add(chunk.first_bytes(size))
    rest = chunk.slice(size + 2, chunk.size) else break
  }

  Download { file, is_whole: false }
}

fn either_export() -> Str { each("/results.csv", "/joints/hub/versions/1/rejudged.csv") }

test "an export shows the ledger at one moment, and doesn't hold up a spindle" {
  path = either_export()
  with_large_ledger((root, s1) => {
    before = root.get(path).body
    expect before.lines().size == 1 + curve_count
    begin_download(path)

    // These belong before the rows that have been sent, among the rest, and after them all.
    for time in ["05:00", "07:00:00.5", "09:00:01"] {
      expect s1.post("/spindles/s1/curves", curve(at(time))).status() == 201
    }

    expect finish_download() == Download { file: before, is_whole: true }
    expect root.get(path).body.lines().size == 1 + curve_count + 3
  })
}

test "an export shows what was superseded at its moment, and not what's retightened as it's sent" {
  path = "{either_export()}?filter={each("", "not%20superseded")}"
  with_large_ledger((root, s1) => {
    before = root.get(path).body
    begin_download(path)

    last = on_part(curve(at("08:00")), part_numbered(curve_count), 1)
    expect s1.post("/spindles/s1/curves", last).status() == 201
    expect root.get("/curves/{curve_count}").json_at("superseded") == "true"
    expect finish_download() == Download { file: before, is_whole: true }
  })
}

test "an export of parts shows them at one moment, and counts as one of a person's downloads" {
  path = "/parts.csv"
  with_large_ledger((root, s1) => {
    before = root.get(path).body
    expect before.lines().size == 1 + curve_count
    for n in 0..4 { begin_download(path, connection: "download {n}") }
    expect root.get("/results.csv").text_at("code") == "too_many_downloads"

    // These change the last row, and add one after it.
    for part in ["{"P".repeat(63)}9", "Z"] {
      expect s1.post("/spindles/s1/curves", on_part(curve(at("08:00")), part, 2)).status() == 201
    }

    expect finish_download("download 0") == Download { file: before, is_whole: true }
    expect root.get(path).body.ends_with("P9,incomplete,0,2,0\r\nZ,incomplete,0,1,0\r\n")
  })
}

test "four slow downloads don't hold up someone else's export" {
  with_large_ledger((root, _) => {
    quinn = hired(root, "quinn", "quality_engineer")
    for n in 0..4 { begin_download("/results.csv", connection: "download {n}") }

    asked = Clock.now()
    expect quinn.get("/results.csv?filter=id%3D1").body.lines().size == 2
    expect Clock.now() - asked < 1s
  })
}

test "downloads that wait for their clients hold up nobody else, and all end whole" {
  set_time_limit(5m)
  path = "{either_export()}?sort={each("tightened_at", "-id")}"
  with_large_ledger((root, s1) => {
    whole = Download { file: root.get(path).body, is_whole: true }

    // That's more downloads than the server has connections.
    var waiting = List<Text>()
    for name in ["ann", "bob", "cy", "di", "ed", "flo"] {
      _ = hired(root, name, "quality_engineer")
      for n in 0..3 {
        begin_download(path, connection: "{name} {n}", by: name)
        waiting.push("{name} {n}")
      }
    }

    asked = Clock.now()
    expect root.get(path).body == whole.file and root.get("/results").status() == 200
    expect s1.post("/spindles/s1/curves", curve(at("08:00"))).status() == 201
    expect Clock.now() - asked < 1s

    for connection in waiting { expect finish_download(connection) == whole }
  })
}

test "a person's fifth download waits for one of their four to end, or is refused" {
  with_large_ledger((root, _) => {
    for n in 0..4 { begin_download("/results.csv", connection: "download {n}") }
    expect root.get("/results.csv").text_at("code") == "too_many_downloads"

    (fifth, first) = tasks.all(
      () => root.get("/results.csv"),
      () => {
        wait(5s)
        finish_download("download 0")
      },
    )

    expect first == Download { file: fifth.body, is_whole: true }
  })
}

test "an export that loses the database after some of its rows can't pass for a whole one" {
  path = either_export()
  with_large_ledger((_, _) => {
    begin_download(path)
    set_peer("sql", :down)

    download = finish_download()
    expect 1 < download.file.lines().size < curve_count
    expect not download.is_whole
  })
}

type Interruption = server_killed | server_stopped | client_stalled

test "an export that the server gives up on ends with a broken connection" {
  interruption = each(Interruption.all)
  with_large_ledger((_, _) => {
    begin_download("/results.csv")
    match interruption {
      :server_killed => kill()
      :server_stopped => send_sigterm()
      :client_stalled => wait(3m)
    }

    expect write_bytes("download", "", 1m).end is :truncated
  })
}

fn attachment(name: Str) -> Text { "attachment; filename=\"{name}\"; filename*=UTF-8''{name}" }

test "a re-judging's export is named for its joint and version, and has a header even if it's empty" {
  with_server(() => {
    root = signed_in("root")
    s1 = new_spindle(root, "s1")
    for _ in 0..2 { _ = publish(root, 40, joint: "cap") }
    _ = s1.post("/spindles/s1/curves", on_part(curve("{Clock.now()}", joint: "cap"), "C", 1))

    results = root.get("/joints/cap/versions/2/rejudged.csv?filter=false")
    expect results.header("content-disposition") == attachment("cap-rejudged-by-2.csv")
    expect results.body.lines() == [
      "id,spindle,joint,tightened_at,received_at,final_torque,final_angle,verdict,version,min_torque,max_torque,min_angle,max_angle,rejudged_verdict,rejudged_version,rejudged_min_torque,rejudged_max_torque,rejudged_min_angle,rejudged_max_angle,part,position,superseded",
    ]

    parts = root.get("/joints/cap/versions/2/rejudged/parts.csv?filter=false")
    expect parts.header("content-disposition") == attachment("cap-parts-rejudged-by-2.csv")
    expect parts.body.lines() == ["part,standing,failed,unjudged,missing,rejudged_standing"]
  })
}

test "an export puts a ' before a name that would be read as a number" {
  with_server(() => {
    root = signed_in("root")
    for name in ["007", "1e5", "1.50", "7", "SP-007", "SEP-1"] {
      filed =
        new_spindle(root, name).post("/spindles/{name}/curves", curve(at("08:00"), joint: name))
      expect filed.text_at("spindle") == name and filed.text_at("joint") == name
    }

    names = root.get("/results.csv?sort=id").body
      .lines()[1..]
      .map(line => { line.replace(`"`, "").split(',').list()[1..3].join(" ") })
    expect names == ["'007 '007", "'1e5 '1e5", "'1.50 '1.50", "7 7", "SP-007 SP-007", "SEP-1 SEP-1"]
  })
}

test "an export has the time that's on file, even from a clock that was reset to the year 0" {
  with_server(() => {
    root = signed_in("root")
    filed = new_spindle(root, "s1").post("/spindles/s1/curves", curve("0000-01-01T00:00:00+01:00"))
    expect filed.text_at("tightened_at") == "-000001-12-31T23:00:00.000Z"

    // Its minus sign could begin a formula, so it gets a '.
    cells = root.get("/results.csv").body.lines()[1].replace(`"`, "").split(',').list()
    expect cells[3] == "'{filed.text_at("tightened_at")}"
  })
}
