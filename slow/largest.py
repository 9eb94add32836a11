#!/usr/bin/env python3
"""Fills every quota, in the shape that costs the most, and times each route.

Nearly every service relies on nearly every firm, by chains of up to 20 of the longest ids. It takes
several minutes. Run it in an empty folder, with PROGRAM and PORT set.
"""
import datetime
import pathlib
import random
import sys

sys.path.insert(0, str(pathlib.Path(__file__).resolve().parent.parent / "test"))
from support.long_ids import firm, link
from support.server import Server, timed_restart

SERVICES, FIRMS, LINKS, ENTRIES = 1_000, 10_000, 50_000, 10_000
STEM = 12  # The firms before this one form a line, which leads to all the others.


def subcontracts():
    links = {(n, n + 1) for n in range(STEM)}
    links |= {(STEM + (n - STEM - 1) // 4, n) for n in range(STEM + 1, FIRMS)}
    chance = random.Random(1)
    while len(links) < LINKS - SERVICES:
        links.add(tuple(chance.sample(range(STEM, FIRMS), 2)))
    return links


with Server() as server:
    pat, rita = server.hire("pat", "procurement"), server.hire("rita", "risk_officer")
    for n in range(SERVICES):
        tier = ["low", "medium", "high"][n * 3 // SERVICES]
        server.call(pat, "POST", "/services", {"id": f"s{n:04}", "name": f"S{n}", "criticality": tier}, 201)
    for n in range(FIRMS):
        server.call(pat, "POST", "/firms", {"id": firm(n), "name": f"{n:0200}"}, 201)
    for user, used in subcontracts():
        server.call(pat, "PUT", link(user, used), status=204)
    for n in range(SERVICES):
        path = f"/services/s{n:04}/suppliers/{firm(0)}"
        if n % 250 == 0 or n == SERVICES - 1:
            server.timed(f"link service {n + 1}", pat, "PUT", path, status=204)
        else:
            server.call(pat, "PUT", path, status=204)

    last = f"/firms/{firm(FIRMS - 1)}"
    for n in range(ENTRIES - 1):
        day = str(datetime.date(1970, 1, 1) + datetime.timedelta(days=2 * n))
        server.call(rita, "POST", f"{last}/audit-reports", {"from": day, "to": day, "summary": "x" * 2000}, 201)
    review = {"date": "2020-01-01", "summary": "Fine"}
    entry = server.timed("log the last entry", rita, "POST", f"{last}/reviews", review, 201)

    server.call(rita, "POST", f"{last}/reviews", review, 409)
    too_long = {"from": "0026-10-01", "to": "2020-01-01", "summary": "SOC 2"}
    server.call(rita, "POST", f"{last}/audit-reports", too_long, 409)
    server.call(pat, "POST", "/firms", {"id": "more", "name": "More"}, 409)
    server.timed("one service too many", pat, "POST", "/services", {"id": "more", "name": "More", "criticality": "low"}, 409)
    server.timed("one link too many", pat, "PUT", f"/services/s0000/suppliers/{firm(1)}", status=409)

    assert server.timed("a firm", rita, "GET", last)["service_count"] == SERVICES
    lists = {"/services": SERVICES, "/firms": FIRMS, "/deadlines": FIRMS, "/audit-gaps": FIRMS,
             f"{last}/log": ENTRIES, f"{last}/dependents": SERVICES}
    for path, size in lists.items():
        server.timed(path, rita, "GET", f"{path}?limit=200")
        seen = len(server.all_items(rita, path))
        assert seen == size, (path, seen)
    assert len(server.timed("its gaps", rita, "GET", f"{last}/audit-gaps?from=1970-01-01")["gaps"]) == ENTRIES - 1

    outage = {"date": "2024-01-01", "summary": "Down", "severity": "major"}
    server.timed("a major incident", rita, "POST", f"/firms/{firm(FIRMS - 2)}/incidents", outage, 201)
    assert len(server.timed("/exposures", rita, "GET", "/exposures?limit=200")["items"]) == 200
    server.timed("raise a service", pat, "PATCH", "/services/s0000", {"criticality": "critical"})
    server.timed("cut the line", pat, "DELETE", link(0, 1), status=204)
    assert server.call(rita, "GET", last)["deadline"]["due_on"] == "2020-07-01"
    server.timed("mend it", pat, "PUT", link(0, 1), status=204)
    server.timed("set an interval", pat, "PATCH", last, {"contract_months": 1})
    server.timed("clear it", pat, "PATCH", last, {"contract_months": None})
    assert server.call(rita, "GET", last)["deadline"]["due_on"] == "2020-02-01"
    for n in range(FIRMS):
        server.call(pat, "PATCH", f"/firms/{firm(n)}", {"contract_months": 1 + n % 36})
    server.timed("cut it, with intervals", pat, "DELETE", link(0, 1), status=204)
    server.timed("mend it again", pat, "PUT", link(0, 1), status=204)
    server.timed("retire a service", pat, "DELETE", "/services/s0000", status=204)
    server.timed("withdraw", rita, "POST", f"{last}/log/{entry['id']}/withdrawal", {"reason": "Mistake"})
    server.print_peak_memory()

with timed_restart() as server:
    assert server.call(rita, "GET", last)["service_count"] == SERVICES - 1
