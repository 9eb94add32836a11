#!/usr/bin/env python3
"""Checks which refusal each entry gets once a firm's log is full, and that one can still be withdrawn.

It takes about a minute. Run it in an empty folder, with PROGRAM and PORT set.
"""
import pathlib
import sys

sys.path.insert(0, str(pathlib.Path(__file__).resolve().parent.parent / "test"))
from support.server import Server

ENTRIES = 10_000
REVIEW = {"date": "2027-01-08", "summary": "Fine"}
REPORT = {"from": "2026-01-01", "to": "2026-12-31", "summary": "SOC 2"}

with Server() as server:
    pat, rita = server.hire("pat", "procurement"), server.hire("rita", "risk_officer")
    server.call(pat, "POST", "/services", {"id": "payroll", "name": "Payroll", "criticality": "medium"}, 201)
    server.call(pat, "POST", "/firms", {"id": "wages", "name": "Wages"}, 201)
    server.call(pat, "PUT", "/services/payroll/suppliers/wages", status=204)
    for _ in range(ENTRIES):
        last = server.call(rita, "POST", "/firms/wages/reviews", REVIEW, 201)

    for kind, entry, code in [
        ("reviews", dict(REVIEW, date="2999-01-09"), "in_the_future"),
        ("reviews", dict(REVIEW, covers=["nope"]), "cannot_cover"),
        ("assessments", dict(REVIEW, incident="nope"), "not_exposed"),
    ]:
        assert server.call(rita, "POST", f"/firms/wages/{kind}", entry, 400)["error"] == code

    for kind, entry in [("audit-reports", {**REPORT, "from": "0026-10-01"}), ("reviews", REVIEW)]:
        refusal = server.call(rita, "POST", f"/firms/wages/{kind}", entry, 409)
        assert refusal == {"error": "conflict", "message": "The limit is 10,000 entries for a firm."}, refusal

    server.call(rita, "POST", f"/firms/wages/log/{last['id']}/withdrawal", {"reason": "Mistake"})
