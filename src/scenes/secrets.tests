// The ledger is open to everyone who has an account. Saved searches, passwords and keys aren't.
import keys { FakeKeys }
import server/scenarios { anonymous, checkpoint, count_writes_containing, set_peer, wait }
import server/two_worlds
import ./steps {
  add_key, at, curve, hired, log_in, new_spindle, publish, register, signed_in, with_key,
  with_server,
}

with scenarios
with Keys, KeyChecks = FakeKeys.with_keys([("DATABASE_URL", "".bytes)])

test "nobody else can tell that an engineer has saved a search, not even an admin" {
  set_time_limit(5m)
  two_worlds.run(with_server, worlds => {
    root = signed_in("root")
    (quinn, jo) = (hired(root, "quinn", "quality_engineer"), hired(root, "jo", "joint_engineer"))
    s1 = new_spindle(root, "s1")
    _ = (publish(jo, 40), s1.post("/spindles/s1/curves", curve(at("08:00"))))

    _ = worlds.secretly(owner: quinn, outsiders: [jo, root, s1, anonymous()], () => {
      quinn.put("/searches/recall", `{"filter":"joint = 'axle'"}`)
    })

    for path in ["/results", "/joints/hub/versions/1/rejudged"] {
      worlds.also_get(["{path}?saved=recall", "{path}.csv?saved=recall"])
    }

    _ = jo.delete("/searches/recall")
    _ = jo.put("/searches/recall", `{"filter":"id = 1"}`)
  })
}

test "a password, a token or a key is never logged or sent to the database" {
  with_server(() => {
    since = checkpoint()
    root = signed_in("root")
    _ = (hired(root, "quinn", "quality_engineer"), register(root, "spindle-1"))
    token = log_in("quinn", "quinn's password").text_at("token")
    _ = log_in("quinn", "a mistyped password")

    // The reply to a request that has an idempotency key is stored, to answer a repeat.
    key = add_key(root.with_header("idempotency-key", "k"), "spindle-1")
    spindle = with_key("spindle-1", key)
    expect spindle.post("/spindles/spindle-1/curves", curve(at("08:00"))).status() == 201
    expect spindle.post("/spindles/other/curves", curve(at("08:00"))).status() == 403
    expect spindle.get("/results").status() == 401

    // Errors are where most text gets logged.
    set_peer("sql", :down)
    expect spindle.post("/spindles/spindle-1/curves", curve(at("08:01"))).status() == 503
    expect log_in("quinn", "quinn's password").status() == 503
    wait(10s)

    // The spindle's name shows that these do find a text that was sent.
    expect since.places_reached("spindle-1").has(:peer("sql"))
    expect count_writes_containing("spindle-1") > 0
    for secret in [
      "root's password",
      "quinn's password",
      "a mistyped password",
      token,
      key.text_at("key"),
    ] {
      expect since.places_reached(secret) == [] and count_writes_containing(secret) == 0
    }
  })
}
