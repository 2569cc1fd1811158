// Readings with more than three decimal places, as a controller's floating-point numbers have.
import keys { FakeKeys }
import random { Rng }
import server/scenarios { Reply, TestClient, wait }
import ./lists { ids_in }
import ./plain_sql { CurveRow }
import ./steps {
  at, curve, curve_count, curve_of, moment_at, new_spindle, pick, publish, signed_in, window,
  with_server,
}

with scenarios
with Keys, KeyChecks = FakeKeys.with_keys([("DATABASE_URL", "".bytes)])

const path: Str = "/spindles/s1/curves"

fn from_floats(last_torque: Str = "45.099998474121094") -> Text {
  curve_of(at("10:01"), [
    ("5.551115123125783e-17", "0"),
    ("44.10000000000001", "85"),
    (last_torque, "90"),
  ])
}

// Gives `scene` the admin, a spindle, and the replies to five curves, whose ids are 1 to 5. The hub
// allows 40 to 50 Nm, and 80 to 100 degrees.
fn with_fine_curves(scene: fn(TestClient, TestClient, [Reply])) {
  with_server(() => {
    root = signed_in("root")
    s1 = new_spindle(root, "s1")
    _ = publish(root, 40)
    wait(2h)

    filed = [
      from_floats(),
      curve(at("10:02"), "50.0004"),
      curve(at("10:03"), "39.9999999"),
      curve(at("10:04"), "49.9999999", angle: "100.0000001"),
      curve(at("10:05"), "50.00000", angle: "80"),
    ].map(body => s1.post(path, body))
    expect filed.map(reply => reply.status()) == [201, 201, 201, 201, 201]
    scene(root, s1, filed)
  })
}

test "a curve of floating-point readings is filed, judged and shown to the last digit" {
  with_fine_curves((root, _, filed) => {
    expect filed.map(reply => reply.text_at("verdict"))
      == ["ok", "failed", "failed", "failed", "ok"]
    expect filed[0].json_at("final_torque") == "45.099998474121094"
    expect filed[0].json_at("final_angle") == "90.000"
    expect filed[4].json_at("final_torque") == "50.000"

    shown = root.get("/curves/1")
    expect shown.json_at("samples.0.torque") == "0.00000000000000005551115123125783"
    expect shown.json_at("samples.1.torque") == "44.10000000000001"
  })
}

test "fine readings are filtered and sorted exactly" {
  with_fine_curves((root, _, _) => {
    expect ids_in(root.get("/results?filter={"final_torque > 50".percent_encode()}")) == [2]

    in_order: List<Text> = ["39.9999999", "45.099998474121094", "49.9999999", "50.000", "50.0004"]
    rows = root.get("/results.csv?sort=final_torque").body.lines()[1..]
    expect rows.map(row => copy row.split(',').list()[5]) == in_order

    var page = root.get("/results?sort=final_torque&limit=1")
    for i, torque in in_order {
      if i > 0 {
        page = root.get("/results?sort=final_torque&limit=1&after={page.text_at("next")}")
      }

      expect page.json_at("items.0.final_torque") == torque
    }
  })
}

test "fine readings are re-judged exactly" {
  with_fine_curves((root, _, _) => {
    before = root.get("/results").body
    tighter = window(45).replace("45", "45.1").replace("50", "50.001")
    expect root.post("/joints/hub/versions", tighter).status() == 201

    expect ids_in(root.get("/joints/hub/versions/2/rejudged?rejudged=ok")) == [2, 5]
    expect ids_in(root.get("/joints/hub/versions/2/rejudged?rejudged=failed")) == [1, 3, 4]
    expect root.get("/results").body == before
  })
}

test "a repeat has the same numbers, however they're written" {
  with_fine_curves((_, s1, filed) => {
    again = s1.post(path, from_floats("4.5099998474121094e1"))
    expect again.status() == 200 and again.body == filed[0].body

    other = s1.post(path, from_floats("45.099998474121095"))
    expect other.status() == 201 and other.int_at("id") > 5
  })
}

test "a curve that was filed when readings had three places is known when it's sent again" {
  with_server(() => {
    s1 = new_spindle(signed_in("root"), "s1")
    on_file = CurveRow {
      tightened_at: moment_at("08:00"),
      torques: `{5.000,44.500}`,
      angles: `{0.000,91.000}`,
      digest: `\xcf998e10d7c96072b2d25532d4e59f1605c229ebfad86bebbe5c30bb83c54074`,
      final_torque: "44.500",
      final_angle: "91.000",
    }

    expect on_file.is_accepted()

    again = s1.post(path, curve_of(at("08:00"), [("5", "0"), ("44.5", "91")]))
    expect again.status() == 200 and again.int_at("id") == 1 and curve_count() == 1
  })
}

test "a reading may have 40 places, and a limit three" {
  with_server(() => {
    root = signed_in("root")
    s1 = new_spindle(root, "s1")
    expect s1.post(path, curve_of(at("08:00"), [("1e-40", "0"), ("45", "90")])).status() == 201
    expect s1.post(path, curve_of(at("08:01"), [("1e-41", "0"), ("45", "90")])).status() == 400
    expect root.post("/joints/hub/versions", window(40).replace("40", "40.0001")).status() == 400
  })
}

test "in quotes, a reading may have an exponent, but a limit may not" {
  with_server(() => {
    root = signed_in("root")
    s1 = new_spindle(root, "s1")
    for (limit, status) in [(`"40.5"`, 201), (`"4.05E+1"`, 400)] {
      expect root.post("/joints/hub/versions", window(40).replace("40", limit)).status() == status
    }

    filed = s1.post(path, curve("{Clock.now()}", torque: `"4.05E+1"`))
    expect filed.text_at("verdict") == "ok" and filed.json_at("final_torque") == "40.500"
  })
}

// ## Drawn readings

// A number as its digits, so that these tests do no arithmetic on it. `whole` has no leading zero
// unless it's 0, and `fraction` has no trailing zero.
data Number { sign: Text, whole: Text, fraction: Text }

// Runs of 0 and 9 are where a carry or a dropped zero would show.
fn draw_digits(edit rng: Rng, count: Int) -> Text {
  usual = pick(edit rng, ["0", "9", ""])
  List
    .filled_by(count, _ => {
      if usual == "" or rng.chance(0.1) { "{rng.below(10)}" } else { "{usual}" }
    })
    .join("")
}

fn draw_number(edit rng: Rng, places: Int) -> Number {
  size = rng.below(15)
  whole = if rng.chance(0.3) { "0" } else { "{rng.between(1, 9)}{draw_digits(edit rng, size)}" }
  fraction = if places == 0 { "" } else { "{draw_digits(edit rng, places - 1)}{rng.between(1, 9)}" }
  Number { sign: if rng.chance(0.3) { "-" } else { "" }, whole, fraction }
}

fn Number.shown(self) -> Text {
  if @whole == "0" and @fraction == "" { return "0.000" }
  "{@sign}{@whole}.{@fraction.pad_end(3, '0')}"
}

// One of the ways to write it in JSON: plainly, with spare zeros, or with its point moved.
fn Number.spelled(self, edit rng: Rng) -> Text {
  zeros = "0".repeat(rng.between(1, 50))
  digits = "{@whole}{@fraction}"
  match rng.below(4) {
    0 => @shown()
    1 => "{@sign}{@whole}.{@fraction}{zeros}"
    2 => "{@sign}0.{zeros}{digits}E+{zeros.size + @whole.size}"
    else => {
      significant = digits[digits.skip(0, "0")..].pad_start(1, '0')
      "{@sign}{significant}e-{@fraction.size}"
    }
  }
}

// The numbers are each sample's torque and angle in turn.
fn send(edit rng: Rng, spindle: TestClient, numbers: [Number]) -> Reply {
  texts = numbers.map(number => number.spelled(edit rng))
  samples = List.filled_by(texts.size / 2, i => (texts[2 * i][..], texts[2 * i + 1][..]))
  spindle.post(path, curve_of(at("08:00"), samples))
}

test "any readings of up to 40 places are kept as they were sent, and filed once" (seed: Int) {
  set_time_limit(5m)
  with_server(() => {
    var rng = random.new(seed)
    root = signed_in("root")
    s1 = new_spindle(root, "s1")

    for most_places in [3, 4, 17, 40, 40, 40] {
      var numbers = List.filled_by(20, _ => {
        places = rng.between(0, most_places)
        draw_number(edit rng, places)
      })

      filed = send(edit rng, s1, numbers)
      expect filed.status() == 201

      shown = root.get("/curves/{filed.int_at("id")}")
      for i, number in numbers {
        name = if i % 2 == 0 { "torque" } else { "angle" }
        expect shown.json_at("samples.{i / 2}.{name}") == number.shown()
        if i >= numbers.size - 2 { expect filed.json_at("final_{name}") == number.shown() }
      }

      again = send(edit rng, s1, numbers)
      expect again.status() == 200 and again.body == filed.body

      // A change to any one reading's last place makes another curve, and one more place is
      // refused.
      changed = rng.below(numbers.size)
      fraction = numbers[changed].fraction.pad_end(40, '0')
      last = if fraction.ends_with("1") { "2" } else { "1" }
      numbers[changed].fraction = "{fraction[..39]}{last}"
      expect send(edit rng, s1, numbers).status() == 201
      numbers[changed].fraction += "1"
      expect send(edit rng, s1, numbers).status() == 400
    }

    expect curve_count() == 12
  })
}
