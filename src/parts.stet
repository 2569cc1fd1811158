// Traces a part to its bolts. Its standing is worked out for each request, and isn't stored.
import error
import json { Json }
import sql { Row }
import server/db
import server/http
import server/verbs { Verbs }
import ./access { Engineer }
import ./bolts { Attempt, Bolt, BoltVerdict, Standing }
import ./curves { Result, ShownResult }
import ./names { Name }

pub fn add_routes(edit router: http.Router<Text>) { router.read("GET /parts/:part", show_part) }

data ShownBolt is Json {
  joint: Text,
  position: Int,
  verdict: BoltVerdict,
  attempts: List<ShownResult>,
}

data ShownPart is Json { part: Text, standing: Standing, bolts: List<ShownBolt> }

// `bolts` is that of the version that judged the curve.
data Traced is Row { found: Result, bolts: Int? }

fn Traced.bolt(self) -> Bolt {
  position = @found.entry.position else panic("a curve that has a part has a position")
  Bolt { joint: @found.entry.joint, position }
}

fn Traced.attempt(self) -> Attempt {
  entry = @found.entry
  Attempt {
    bolt: @bolt(),
    tightened_at: entry.tightened_at,
    verdict: entry.verdict,
    needed: @bolts else 0,
  }
}

fn show_part(engineer: Engineer, part: Name) -> ShownPart {
  traced = db.all<Traced>("""
    select r.*, v.bolts from {curves.results(access.curves(engineer))} r
    left join {access.versions()} v on v.joint = r.joint and v.number = r.version
    where r.part = {part} order by r.tightened_at, r.id
    """)
  if traced.is_empty() { fail error.not_found("no curve names that part") }

  assessed = bolts.assess(traced.map(each => each.attempt()))
  by_bolt = traced.group_by(each => each.bolt())
  var shown = assessed.verdicts.map((bolt, verdict) => {
    attempts = by_bolt.get(bolt).map(all => all.map(each => each.found.shown())) else []
    ShownBolt { joint: bolt.joint, position: bolt.position, verdict, attempts }
  })

  shown.sort_by(bolt => (bolt.joint[..], bolt.position))
  ShownPart { part, standing: assessed.standing, bolts: shown }
}
