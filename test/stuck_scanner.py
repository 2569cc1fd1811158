#!/usr/bin/env python3
"""Stuck scanners have given their parts a great many curves. However many reads an engineer sends
at once, a spindle files within a second, and those curves are still searched, listed and exported."""
import time
from concurrent.futures import ThreadPoolExecutor
from datetime import datetime, timezone

from harness import add_spindle, call, run_sql, running_server, send


def add_curves(part, count, dated="arrived"):
    """They arrive a second apart, all for one bolt. `dated` is SQL, of `n` and `arrived`."""
    statements = f"""
        alter table curve disable trigger user;
        insert into curve (
          spindle, joint, tightened_at, received_at, torques, angles, digest,
          final_torque, final_angle, verdict, part, position)
        select 's1', 'hub', {dated}, arrived, array[45], array[90], convert_to('{part}' || n, 'UTF8'),
          45, 90, 'unjudged', '{part}', 1
        from (
          select n, now() - ({count} - n) * interval '1 second' as arrived
          from generate_series(1, {count}) n) each_curve;
        alter table curve enable trigger user;
        analyze curve"""
    run_sql(statements)


def check_flood(admin, key, path, count, status):
    """A read that waits 20 s for its turn gets 429, so a slow machine may refuse some."""
    with ThreadPoolExecutor(count) as pool:
        reads = [pool.submit(lambda: send("GET", path, admin)[0]) for _ in range(count)]
        longest = 0
        while not all(read.done() for read in reads):
            when = datetime.now(timezone.utc).isoformat()
            curve = {"joint": "axle", "tightened_at": when, "samples": [{"torque": 45, "angle": 90}]}
            sent = time.monotonic()
            call(201, "POST", "/spindles/s1/curves", key, curve)
            longest = max(longest, time.monotonic() - sent)
            time.sleep(0.1)

    statuses = [read.result() for read in reads]
    print(f"{count} of {path}: {statuses.count(status)} got {status}, and a spindle waited {longest:.2f} s")
    assert longest < 1, (path, longest)
    assert set(statuses) - {429} == {status}, (path, set(statuses))


def check_searches(admin, part, count, counted):
    """`counted` of the part's curves aren't superseded."""
    of_part = f"filter=part%3D'{part}'"
    status, text = send("GET", f"/results.csv?{of_part}", admin)
    rows = text.splitlines()[1:]
    assert (status, len(rows), sum("false" in row for row in rows)) == (200, count, counted)

    assert len(call(200, "GET", f"/results?{of_part}%20and%20not%20superseded", admin)["items"]) == counted
    assert [row["part"] for row in call(200, "GET", f"/parts?{of_part}", admin)["items"]] == [part]


def main():
    with running_server() as admin:
        key = add_spindle(admin, "s1")

        # Postgres plans differently when the ledger holds nothing else.
        add_curves("NOREAD", 100_000)
        check_flood(admin, key, "/parts/NOREAD", 100, 422)
        check_searches(admin, "NOREAD", 100_000, counted=1)

        add_curves("STUCK", 10_000)
        check_flood(admin, key, "/parts/STUCK", 100, 200)

        # Half of these are from a clock that has stopped in 1970.
        add_curves("STOPPED", 100_000, dated="case when n % 2 = 0 then arrived else 'epoch' end")
        check_searches(admin, "STOPPED", 100_000, counted=1)
        check_searches(admin, "NOREAD", 100_000, counted=1)


if __name__ == "__main__":
    main()
