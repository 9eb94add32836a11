#!/usr/bin/env python3
"""Checks that the built server keeps its data on a real disk, and stops cleanly."""
import datetime

from support.server import Server

today = datetime.datetime.now(datetime.timezone.utc).date()

with Server() as server:
    pat, rita = server.hire("pat", "procurement"), server.hire("rita", "risk_officer")
    server.call(pat, "POST", "/services", {"id": "pay", "name": "Pay", "criticality": "critical"}, 201)
    for firm in ["acme", "cloud"]:
        server.call(pat, "POST", "/firms", {"id": firm, "name": "\N{BANK}" * 195 + firm}, 201)
    server.call(pat, "PUT", "/services/pay/suppliers/acme", status=204)
    server.call(pat, "PUT", "/firms/acme/subcontractors/cloud", status=204)
    review = {"date": str(today - datetime.timedelta(days=300)), "summary": "\N{BANK}" * 2000}
    server.call(rita, "POST", "/firms/cloud/reviews", review, 201)
    server.call(pat, "PATCH", "/services/pay", {"criticality": "low"})

# That server was killed.
with Server() as server:
    [owed] = server.call(rita, "GET", "/deadlines?overdue=true")["items"]
    assert owed["because"]["tier"] == "critical" and owed["because"]["chain"] == ["acme", "cloud"]
    assert server.call(rita, "GET", "/firms/cloud")["reliance"]["tier"] == "low"
    server.process.terminate()
    assert server.process.wait(10) == 0
