#!/usr/bin/env python3
"""Follows lists of parts to their ends, on a ledger of ten million curves. It takes about ten
minutes and 6 GB of disk. Set PROGRAM to the built server, PORT to a free port, and DATABASE_URL to
an empty database."""
import os
import sys
import time

sys.path.insert(0, os.path.join(os.path.dirname(os.path.abspath(__file__)), "..", "test"))
from harness import add_spindle, call, run_sql, running_server, send

# Two million parts of five bolts, 1,003 of them failed. Their names aren't in order of arrival.
LEDGER = """
    alter table curve disable trigger user;
    insert into curve (
      spindle, joint, tightened_at, received_at, torques, angles, digest,
      final_torque, final_angle, verdict, version, part, position)
    select 's1', 'hub', made, made, array[torque], array[90], '', torque, 90,
      case when torque = 45 then 'ok' else 'failed' end, 1,
      'P' || lpad((n / 5 * 1234567 % 2000000)::text, 7, '0'), n % 5 + 1
    from generate_series(0::bigint, 9999999) n, lateral (
      select now() + n * interval '1 ms' as made, case when n % 9975 = 7 then 10 else 45 end as torque) drawn;
    alter table curve enable trigger user;
    analyze curve"""


def follow(admin, search):
    """Returns each item as a line of CSV."""
    rows, times, after = [], [], ""
    while after is not None:
        asked = time.monotonic()
        page = call(200, "GET", f"{search}&after={after}", admin)
        times.append(time.monotonic() - asked)
        assert times[-1] < 10 and page.get("next") != after, (search, after, times[-1])
        rows += [",".join(str(value) for value in item.values()) for item in page["items"]]
        after = page.get("next")

    print(f"{search}: {len(rows)} parts on {len(times)} pages in {sum(times):.0f} s, at most {max(times):.1f} s each")
    return rows


def main():
    with running_server() as admin:
        add_spindle(admin, "s1")
        limits = {"min_torque": 40, "max_torque": 50, "min_angle": 80, "max_angle": 100}
        call(201, "POST", "/joints/hub/versions", admin, {"limits": limits, "bolts": 5})
        run_sql(LEDGER)

        status, text = send("GET", "/parts.csv?standing=failed", admin, timeout=600)
        failed = text.splitlines()[1:]
        assert (status, len(failed)) == (200, 1003)
        assert follow(admin, "/parts?standing=failed") == failed
        assert follow(admin, "/parts?standing=incomplete&limit=1") == []
        assert follow(admin, "/parts?filter=superseded") == []
        rejudged = follow(admin, "/joints/hub/versions/1/rejudged/parts?rejudged=failed")
        assert rejudged == [f"{row},failed" for row in failed]


if __name__ == "__main__":
    main()
