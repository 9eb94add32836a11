#!/usr/bin/env python3
"""Fills one firm's log with reviews that each name 200 incidents, and times each route that reads it.

It takes several minutes. Run it in an empty folder, with PROGRAM and PORT set.
"""
import pathlib
import sys

sys.path.insert(0, str(pathlib.Path(__file__).resolve().parent.parent / "test"))
from support.server import Server

ENTRIES, NAMED = 10_000, 200

with Server() as server:
    pat, rita = server.hire("pat", "procurement"), server.hire("rita", "risk_officer")
    server.call(pat, "POST", "/services", {"id": "pay", "name": "Pay", "criticality": "critical"}, 201)
    server.call(pat, "POST", "/firms", {"id": "acme", "name": "Acme"}, 201)
    server.call(pat, "PUT", "/services/pay/suppliers/acme", status=204)

    incident = {"date": "2020-01-01", "summary": "x" * 2000}
    covers = [server.call(rita, "POST", "/firms/acme/incidents", incident, 201)["id"] for _ in range(NAMED)]
    review = {"date": "2020-02-01", "summary": "\N{BANK}" * 2000, "covers": covers}
    for n in range(NAMED + 1, ENTRIES + 1):
        if n % 2_000 == 0:
            server.timed(f"log entry {n}", rita, "POST", "/firms/acme/reviews", review, 201)
        else:
            server.call(rita, "POST", "/firms/acme/reviews", review, 201)

    assert server.timed("the log", rita, "GET", "/firms/acme/log?limit=200")["items"][0]["fact"]["covers"] == covers
    server.timed("the gaps", rita, "GET", "/audit-gaps")
    server.timed("withdraw", rita, "POST", f"/firms/acme/log/{covers[0]}/withdrawal", {"reason": "Mistake"})

    server.call(pat, "POST", "/firms", {"id": "cloud", "name": "Cloud"}, 201)
    server.call(pat, "PUT", "/firms/acme/subcontractors/cloud", status=204)
    outage = {"date": "2024-01-01", "summary": "Down", "severity": "major"}
    server.timed("expose it", rita, "POST", "/firms/cloud/incidents", outage, 201)
    server.timed("withdraw another", rita, "POST", f"/firms/acme/log/{covers[1]}/withdrawal", {"reason": "Mistake"})
    server.print_peak_memory()

with Server() as server:
    assert server.call(rita, "GET", "/firms/acme")["deadline"]["due_on"] == "2020-08-01"
