#!/usr/bin/env python3
"""Runs two copies of the built server on one database. Spindles file curves while an engineer
publishes and withdraws versions, and the exports are then compared with a plain reading of the
rules."""
import csv
import io
import json
import random
import struct
import time
from concurrent.futures import ThreadPoolExecutor
from datetime import datetime, timedelta, timezone
from decimal import Decimal

from harness import PORTS, add_spindle, call, running_server, send

SPINDLES, CURVES_EACH, VERSIONS = 8, 150, 12
PARTS, MAX_BOLTS = 200, 999
MAX_BODY = 2_000_000


def as_sent(value):
    return json.loads(json.dumps(value), parse_float=Decimal)


def moment(text):
    return datetime.fromisoformat(text.replace("Z", "+00:00"))


def publish_versions(admin):
    versions = []
    for n in range(VERSIONS):
        time.sleep(0.1)
        limits = {"min_torque": 40 + n % 3, "max_torque": 44, "min_angle": 80, "max_angle": 81 + n % 2}
        version = {"limits": limits, "bolts": 1 + n % 2}
        versions.append(call(201, "POST", "/joints/hub/versions", admin, version))
        if n % 3 == 2:
            # One is withdrawn once it's in force, and the next as soon as it's published.
            time.sleep(0.3 if n % 2 == 0 else 0)
            versions[n] = call(200, "POST", f"/joints/hub/versions/{n + 1}/withdraw", admin, port=PORTS[1])
    return versions


def file_curves(number, key):
    """Returns the curves by their ids. Some are late, and some are from a clock that's fast."""
    rng, filed = random.Random(number), {}
    for _ in range(CURVES_EACH):
        when = datetime.now(timezone.utc) + timedelta(seconds=rng.uniform(-1, 0.2))
        final = {"torque": rng.randint(39, 45), "angle": rng.randint(79, 83)}
        samples = [{"torque": 42, "angle": 80}, final]
        curve = {"joint": "hub", "tightened_at": when.isoformat(), "samples": samples}
        curve.update(part=f"P{rng.randrange(PARTS)}", position=rng.choice([1, 1, 1, 2]))
        entry = call(201, "POST", f"/spindles/s{number}/curves", key, curve, port=rng.choice(PORTS))
        received = moment(entry["received_at"])
        filed[entry["id"]] = (f"s{number}", when, received, final, curve["part"], curve["position"])
    return filed


def judge(versions, when, final):
    begun = [version for version in versions if moment(version["effective_at"]) <= when]
    kept = [version for version in begun if not version["withdrawn_at"] or when < moment(version["withdrawn_at"])]
    if not kept:
        return "unjudged", ""
    chosen = sorted(kept, key=lambda version: moment(version["effective_at"]))[-1]
    limits = chosen["limits"]
    is_ok = all(limits[f"min_{name}"] <= final[name] <= limits[f"max_{name}"] for name in final)
    return "ok" if is_ok else "failed", str(chosen["number"])


def is_superseded(curve, curves):
    """No curve here is a year late, so only a fast clock's date isn't believed."""
    _, when, received, _, *bolt = curve
    return any(
        other == bolt and later > when and arrived > min(when, received) for _, later, arrived, _, *other in curves
    )


def sum_up(versions, curves, part):
    """Returns the part's row of /parts.csv."""
    attempts = [curve for curve in curves if curve[4] == part]
    left = {}
    for attempt in attempts:
        _, when, _, final, _, position = attempt
        if not is_superseded(attempt, attempts):
            left.setdefault(position, []).append(judge(versions, when, final)[0])
    verdicts = [min(each, key=["failed", "unjudged", "ok"].index) for each in left.values()]

    _, when, _, final, *_ = max(attempts, key=lambda attempt: attempt[1])
    number = judge(versions, when, final)[1]
    needed = versions[int(number) - 1]["bolts"] if number else 0
    failed, unjudged = verdicts.count("failed"), verdicts.count("unjudged")
    missing = sum(position not in left for position in range(1, needed + 1))
    standing = "failed" if failed else "incomplete" if unjudged or missing else "ok"
    return f"{part},{standing},{failed},{unjudged},{missing}"


def check_busy_line(admin):
    keys = [add_spindle(admin, f"s{number}") for number in range(SPINDLES)]
    with ThreadPoolExecutor(SPINDLES + 1) as pool:
        publishing = pool.submit(publish_versions, admin)
        filed = {id: curve for part in pool.map(file_curves, range(SPINDLES), keys) for id, curve in part.items()}
    versions = publishing.result()

    status, text = send("GET", "/results.csv", admin)
    rows = list(csv.DictReader(io.StringIO(text)))
    assert status == 200 and len(filed) == SPINDLES * CURVES_EACH
    assert sorted(int(row["id"]) for row in rows) == sorted(filed)
    for row in rows:
        spindle, when, _, final, *bolt = curve = filed[int(row["id"])]
        assert (row["spindle"], moment(row["tightened_at"])) == (spindle, when), row
        assert (row["verdict"], row["version"]) == judge(versions, when, final), row
        superseded = json.dumps(is_superseded(curve, filed.values()))
        assert [row["part"], int(row["position"]), row["superseded"]] == [*bolt, superseded], row

    parts = sorted({row["part"] for row in rows})
    listed = send("GET", "/parts.csv", admin)[1].splitlines()[1:]
    assert listed == [sum_up(versions, filed.values(), part) for part in parts]

    # Each page comes from the copy that didn't give its `after`.
    paged, after = [], ""
    for turn in range(len(rows)):
        page = call(200, "GET", f"/results?limit=100&after={after}", admin, port=PORTS[turn % 2])
        paged += [str(item["id"]) for item in page["items"]]
        after = page.get("next")
        if not after:
            break
    assert paged == [row["id"] for row in rows]


def check_largest_curve(admin, key, sample_at):
    """Every sample has to take as many bytes as the first."""
    count = (MAX_BODY - 100) // len(json.dumps(sample_at(0), separators=(",", ":")) + ",")
    samples = [sample_at(i) for i in range(count)]
    curve = {"joint": "axle", "tightened_at": "2020-01-01T00:00:00Z", "samples": samples}
    entry = call(201, "POST", "/spindles/large/curves", key, curve)
    assert call(200, "POST", "/spindles/large/curves", key, curve, port=PORTS[1]) == entry
    assert call(200, "GET", f"/curves/{entry['id']}", admin)["samples"] == as_sent(samples)


def check_floating_point_curves(admin, key):
    """Controllers make readings from 32-bit floats, from counts, and from pound-feet."""
    for make in [
        lambda count: struct.unpack("f", struct.pack("f", count / 100))[0],
        lambda count: count * 0.01,
        lambda count: count / 100 * 1.3558179483314004,
    ]:
        samples = [{"torque": make(i * 10 - 3), "angle": make(i * 21)} for i in range(450)]
        curve = {"joint": "axle", "tightened_at": "2020-01-01T00:00:00Z", "samples": samples}
        entry = call(201, "POST", "/spindles/large/curves", key, curve)
        assert call(200, "GET", f"/curves/{entry['id']}", admin)["samples"] == as_sent(samples)


def check_part_with_many_bolts(admin, key, joints=600):
    """Each joint needs as many bolts as it may, and has had only the last of them tightened."""
    limits = {"min_torque": 0, "max_torque": 1, "min_angle": 0, "max_angle": 1}
    for n in range(joints):
        version = call(201, "POST", f"/joints/j{n}/versions", admin, {"limits": limits, "bolts": MAX_BOLTS})
        curve = {"joint": f"j{n}", "tightened_at": version["effective_at"], "samples": [{"torque": 1, "angle": 1}]}
        call(201, "POST", "/spindles/large/curves", key, {**curve, "part": "wide", "position": MAX_BOLTS})

    verdicts = [bolt["verdict"] for bolt in call(200, "GET", "/parts/wide", admin)["bolts"]]
    assert verdicts == (["missing"] * (MAX_BOLTS - 1) + ["ok"]) * joints
    [row] = call(200, "GET", "/parts?filter=part%3D'wide'", admin)["items"]
    assert (row["standing"], row["missing"]) == ("incomplete", (MAX_BOLTS - 1) * joints)


def main():
    with running_server(copies=2) as admin:
        check_busy_line(admin)

        # The most samples, and then the most digits once they're written out in full.
        key = add_spindle(admin, "large")
        check_largest_curve(admin, key, lambda i: {"torque": i % 10, "angle": i % 7})
        check_largest_curve(admin, key, lambda i: {"torque": float(f"{1 + i % 9}e-40"), "angle": -1e-40})
        check_floating_point_curves(admin, key)
        check_part_with_many_bolts(admin, key)


if __name__ == "__main__":
    main()
