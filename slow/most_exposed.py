#!/usr/bin/env python3
"""Times the routes that exposures touch, in the three shapes that cost the most.

It takes several minutes. Run it in an empty folder, with PROGRAM and PORT set.
"""
import pathlib
import shutil
import sys

sys.path.insert(0, str(pathlib.Path(__file__).resolve().parent.parent / "test"))
from support.long_ids import firm, link
from support.server import Server, timed_restart, today

FIRMS, ENTRIES = 10_000, 10_000
OUTAGE = {"date": "2020-01-01", "summary": "x" * 2000, "severity": "major"}
MISTAKE = {"reason": "Mistake"}


def record(count, links):
    for n in range(count):
        server.call(pat, "POST", "/firms", {"id": firm(n), "name": f"F{n}"}, 201)
    for user, used in links:
        server.call(pat, "PUT", link(user, used), status=204)
    server.call(pat, "POST", "/services", {"id": "s" * 40, "name": "S", "criticality": "critical"}, 201)


def log_outages(number, count):
    return [server.call(rita, "POST", f"/firms/{firm(number)}/incidents", OUTAGE, 201)["id"] for _ in range(count)]


def longest_rows():
    """Nearly every firm has a tier and four lost ones, and two exposures, all by chains of 20."""
    hub, source, middle = 19, 37, range(38, FIRMS)
    lines = [(n, n + 1) for n in [*range(18), *range(hub, source - 1)]]
    record(FIRMS, lines + [(18, n) for n in middle] + [(n, hub) for n in middle])
    service = "/services/" + "s" * 40
    for supplier in [hub, 0]:
        server.call(pat, "PUT", f"{service}/suppliers/{firm(supplier)}", status=204)
    for tier in ["high", "medium", "low"]:
        server.call(pat, "PATCH", service, {"criticality": tier})
    for method in ["DELETE", "PUT"]:
        server.call(pat, method, f"{service}/suppliers/{firm(0)}", status=204)

    outages = log_outages(source, 3)
    server.timed("a link that would make 29,940 exposures", pat, "PUT", link(source - 1, source), status=409)
    server.call(rita, "POST", f"/firms/{firm(source)}/log/{outages[2]}/withdrawal", MISTAKE)
    server.timed("a link that makes 19,960", pat, "PUT", link(source - 1, source), status=204)
    server.timed("withdraw an incident", rita, "POST", f"/firms/{firm(source)}/log/{outages[0]}/withdrawal", MISTAKE)
    earlier = dict(OUTAGE, date="2019-01-01")
    server.timed("log one that moves every deadline", rita, "POST", f"/firms/{firm(source)}/incidents", earlier, 201)
    assert len(server.timed("the deadlines", rita, "GET", "/deadlines?limit=200")["items"][-1]["exposure"]["chain"]) == 20
    server.timed("the firms", rita, "GET", "/firms?limit=200")


def most_in_all():
    """Every firm is exposed to 100 recent incidents, so a link has a million exposures to look at."""
    record(FIRMS, [(n, 0) for n in range(102, FIRMS)] + [(0, 1)] + [(1, n) for n in range(2, 102)])
    server.call(pat, "PUT", f"/services/{'s' * 40}/suppliers/{firm(FIRMS - 1)}", status=204)
    for source in range(2, 101):
        log_outages(source, 1)
    last = server.timed("log the 100th incident", rita, "POST", f"/firms/{firm(101)}/incidents", OUTAGE, 201)
    server.timed("cut the link that all of them use", pat, "DELETE", link(0, 1), status=204)
    server.timed("restore it", pat, "PUT", link(0, 1), status=204)
    server.timed("link two users", pat, "PUT", link(200, 201), status=204)
    for query in ["", "open=true", "open=false", f"firm={firm(200)}", f"incident={last['id']}"]:
        page = server.timed(f"/exposures?{query[:12]}", rita, "GET", f"/exposures?limit=100&{query}")
        assert len(page["items"]) == (0 if query == "open=false" else 100)
    server.timed("withdraw an incident", rita, "POST", f"/firms/{firm(101)}/log/{last['id']}/withdrawal", MISTAKE)


def most_for_one_firm():
    """One firm has 20,000 open exposures, and a full log of reviews that are too old to close them."""
    record(3, [(0, 1), (0, 2)])
    server.call(pat, "PUT", f"/services/{'s' * 40}/suppliers/{firm(0)}", status=204)
    path = f"/firms/{firm(0)}"
    for _ in range(ENTRIES - 2):
        server.call(rita, "POST", f"{path}/reviews", {"date": "2021-01-01", "summary": "Fine"}, 201)
    outages = log_outages(1, ENTRIES) + log_outages(2, ENTRIES)
    assessment = {"date": "2021-01-01", "summary": "Unaffected", "incident": outages[0]}
    server.timed("assess one", rita, "POST", f"{path}/assessments", assessment, 201)
    review = {"date": today(), "summary": "Fine"}
    entry = server.timed("close the rest", rita, "POST", f"{path}/reviews", review, 201)
    assert server.timed("look for open ones", rita, "GET", f"/exposures?firm={firm(0)}&open=true")["items"] == []
    server.timed("reopen them", rita, "POST", f"{path}/log/{entry['id']}/withdrawal", MISTAKE)
    assert server.call(rita, "GET", path)["deadline"]["exposure"]["incident"] == outages[1]


for shape in [longest_rows, most_in_all, most_for_one_firm]:
    print(shape.__doc__, flush=True)
    shutil.rmtree("data", ignore_errors=True)
    with Server() as server:
        pat, rita = server.hire("pat", "procurement"), server.hire("rita", "risk_officer")
        shape()
        deadlines = server.call(rita, "GET", "/deadlines")
        server.print_peak_memory()

    with timed_restart() as server:
        assert server.call(rita, "GET", "/deadlines") == deadlines
