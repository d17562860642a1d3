#!/usr/bin/env python3
"""Runs the built server on a city's cemetery, and sends it the largest request that it allows."""
import json
import os
import subprocess
import time
import urllib.request

TOKEN = "a token for the large cemetery"
SECTIONS, GRAVES_EACH = 500, 200


def call(path, body=None, method=None):
    data = None if body is None else json.dumps(body, ensure_ascii=False).encode()
    headers = {"authorization": f"Bearer {TOKEN}", "content-type": "application/json"}
    request = urllib.request.Request(os.environ["URL"] + path, data, headers, method=method)
    with urllib.request.urlopen(request, timeout=60) as reply:
        return reply.read()


def timed(path, body=None, method=None):
    began = time.monotonic()
    reply = call(path, body, method)
    print(f"{path}: {len(reply)} bytes in {time.monotonic() - began:.2f} s")
    return json.loads(reply)


def wait_for_server():
    for _ in range(300):
        try:
            return call("/healthz")
        except OSError:
            time.sleep(0.1)
    raise SystemExit("the server didn't start")


def fill():
    """Every tenth section is dedicated. In each, half the graves are used, and a quarter twice."""
    statements = f"""
        insert into section (name, faith)
        select 'Section ' || n, case when n % 10 = 0 then 'Faith ' || n end
        from generate_series(1, {SECTIONS}) n;

        insert into grave (section_id, label, depth, ashes_spaces, coffins_buried, ashes_buried)
        select section.id, n, 1 + n % 3, 1 + n % 5, (n % 2 = 0)::int, (n % 4 = 0)::int
        from section, generate_series(1, {GRAVES_EACH}) n order by 1, n;

        insert into burial (grave_id, name, burial_type, buried_on)
        select id, 'Someone', 'coffin', current_date - 200 - (id * 7919 % 20000)::int
        from grave where coffins_buried = 1
        union all
        select id, 'Someone', 'ashes', current_date - (id * 7919 % 20000)::int / 2
        from grave where ashes_buried = 1
        """
    run_sql(statements)


def run_sql(statements):
    subprocess.run(["psql", os.environ["DATABASE_URL"], "-q", "-c", statements], check=True)


def seconds_for(path):
    began = time.monotonic()
    call(path)
    return time.monotonic() - began


def check_plan(general_sections, faiths):
    plan = timed("/plan?years=100&lead_years=50")
    assert len(plan["general"]["sections"]) == general_sections and len(plan["faiths"]) == faiths
    assert plan["general"]["coffin"]["outlook"] == "runs_out"
    assert plan["general"]["coffin"]["graves_short"] > 0
    # Other tests may be running, so one slow try doesn't count.
    assert any(seconds_for("/plan") < 2 for _ in range(5)), "the plan takes two seconds or more"


def offered():
    return [section["id"] for section in timed("/availability")["sections"]]


server = subprocess.Popen([os.environ["PROGRAM"]], env={**os.environ, "ADMIN_TOKEN": TOKEN})
try:
    wait_for_server()
    fill()

    general_free = SECTIONS * 9 // 10 * GRAVES_EACH // 2
    assert timed("/availability")["general"]["for_coffin"] == general_free
    ids = range(1, SECTIONS + 1)
    assert offered() == [n for n in ids if n % 10] + [n for n in ids if n % 10 == 0]

    forecast = timed("/forecast")
    assert forecast["general"]["coffin"]["free_graves"] == general_free
    assert forecast["general"]["coffin"]["outlook"] == "runs_out"
    assert len(forecast["faiths"]) == SECTIONS // 10 and len(forecast["sections"]) == SECTIONS
    for section in forecast["sections"]:
        counts = section["graves"]
        assert counts.pop("total") == sum(counts.values()) == GRAVES_EACH

    check_plan(SECTIONS * 9 // 10, SECTIONS // 10)

    # With every section in one group, and every burial in the last year, the fractions are finest.
    run_sql("""
        update section set faith = null, use_order = id * 7 % 1000 + 1;
        update burial set buried_on = current_date - (id * 7919 % 360)::int
        """)
    check_plan(SECTIONS, 0)
    assert offered() == sorted(ids, key=lambda n: n * 7 % 1000)

    wide = "\U00020000"
    graves = [
        {"label": f"{n:04}" + wide * 196, "depth": 100, "ashes_spaces": 100, "unusable_reason": wide * 200}
        for n in range(1000)
    ]
    assert len(timed("/sections/1/graves", {"graves": graves})["graves"]) == 1000
    assert len(timed("/sections/1/graves?status=unusable")["items"]) == 200

    # A correction in the fullest grave that has room for one.
    common = {"label": "Common", "depth": 100, "ashes_spaces": 100}
    grave = f"/graves/{timed('/sections/1/graves', {'graves': [common]})['graves'][0]['id']}"
    entry = {"name": wide * 200, "buried_on": "1000-01-01"}
    for kind in ["coffin"] * 99 + ["ashes"] * 100:
        last = json.loads(call(f"{grave}/burials", {**entry, "burial_type": kind, "by_family_right": True}))
    timed(f"/burials/{last['id']}", {**entry, "burial_type": "coffin"}, "PATCH")
    assert timed(grave)["coffins_buried"] == 100

    # Sections have no limit, and a long faith with accents is the slowest to compare.
    run_sql("""
        insert into section (name, faith)
        select 'Annex ' || n, repeat(U&'\\01DE', 195) || n from generate_series(1, 40000) n
        """)
    assert offered()[SECTIONS:] == list(range(SECTIONS + 1, SECTIONS + 40001))
finally:
    server.terminate()
    server.wait()
