#!/usr/bin/env python3
"""Checks that one write may make 20,000 exposures, and that one which would make more saves nothing."""
from support.server import Server

USERS, INCIDENTS = 200, 100

with Server() as server:
    pat, rita = server.hire("pat", "procurement"), server.hire("rita", "risk_officer")
    for firm in ["cloud", "host", "power"] + [f"f{n}" for n in range(1, USERS)]:
        server.call(pat, "POST", "/firms", {"id": firm, "name": firm}, 201)
    for n in range(1, USERS):
        server.call(pat, "PUT", f"/firms/f{n}/subcontractors/host", status=204)
    outage = {"date": "2020-01-01", "summary": "Down", "severity": "major"}
    for _ in range(INCIDENTS):
        server.call(rita, "POST", "/firms/cloud/incidents", outage, 201)

    # All but host itself are exposed to this already, so the link would make 20,001.
    server.call(pat, "PUT", "/firms/cloud/subcontractors/power", status=204)
    for n in range(1, USERS):
        server.call(pat, "PUT", f"/firms/f{n}/subcontractors/power", status=204)
    server.call(rita, "POST", "/firms/power/incidents", outage, 201)
    assert len(server.all_items(rita, "/exposures")) == USERS
    refusal = server.call(pat, "PUT", "/firms/host/subcontractors/cloud", status=409)
    assert "20,000" in refusal["message"], refusal
    assert server.call(pat, "GET", "/firms/host")["subcontractors"] == []
    assert len(server.all_items(rita, "/exposures")) == USERS

    server.call(pat, "DELETE", "/firms/cloud/subcontractors/power", status=204)
    server.call(pat, "PUT", "/firms/host/subcontractors/cloud", status=204)

with Server() as server:
    assert len(server.all_items(rita, "/exposures")) == USERS + 20_000
