#!/usr/bin/env python3
"""Checks that the built server opens an earlier release's data, with everything as it was.

earlier-release/ has a data folder that the build of commit f8a5394 saved, and the lists that it sent.
"""
import json
import pathlib
import shutil

from support.server import Server

earlier = pathlib.Path(__file__).resolve().parent / "earlier-release"
shutil.unpack_archive(earlier / "data.tar.gz")

with Server() as server:
    pat, rita = server.log_in("pat"), server.log_in("rita")
    for path, items in json.loads((earlier / "replies.json").read_text()).items():
        sent = json.dumps(server.call(rita, "GET", path)["items"])

        # This runs on the real clock, so the deadline will pass one day.
        assert json.loads(sent.replace('"overdue": true', '"overdue": false')) == items, (path, sent)

    assert server.call(pat, "DELETE", "/firms/cloud", status=409)["error"] == "was_relied_on"
    server.call(pat, "DELETE", "/firms/spare", status=204)

    def acme_is_due():
        return server.call(rita, "GET", "/firms/acme")["deadline"]["due_on"]

    # A stored review goes on covering an incident that was logged after its date. A copy doesn't.
    review = server.call(rita, "GET", "/firms/acme/log")["items"][0]
    report = {"from": "2026-01-01", "to": "2026-12-31", "summary": "SOC 2"}
    server.call(rita, "POST", "/firms/acme/audit-reports", report, 201)
    assert acme_is_due() == "2027-06-01"
    server.call(rita, "POST", f"/firms/acme/log/{review['id']}/withdrawal", {"reason": "Typo"})
    server.call(rita, "POST", "/firms/acme/reviews", {"date": "2026-12-01", "summary": "Fine"}, 201)
    assert acme_is_due() == "2026-12-04"
