#!/usr/bin/env python3
"""Checks that the built server opens earlier releases' data, with everything as it was.

Each sample is a folder with the data that one commit's build saved, and the lists that it sent.
"""
import contextlib
import json
import pathlib
import shutil

from support.server import Server, today

HERE = pathlib.Path(__file__).resolve().parent
BEFORE_COVERS = HERE / "before-covers"  # From commit f8a5394.
BEFORE_EXPOSURES = HERE / "before-exposures"  # From commit 6a52b44.
BEFORE_CONTRACTS = HERE / "before-contracts"  # From commit 70395d8.
WITH_LONGER_CONTRACTS = HERE / "with-longer-contracts"  # From commit 41b1a21.


@contextlib.contextmanager
def opened(sample):
    """Gives a server on a fresh copy of the sample's data, and a buyer's and a risk officer's tokens."""
    shutil.rmtree("data", ignore_errors=True)
    shutil.unpack_archive(sample / "data.tar.gz")
    with Server() as server:
        yield server, server.log_in("pat"), server.log_in("rita")


def expect_same_lists(server, reader, sample, **moved):
    """`moved` has the fields that differ now, for each firm whose deadline does."""

    # This runs on the real clock, so each deadline will pass one day.
    def timeless(text):
        return json.loads(text.replace('"overdue": true', '"overdue": false'))

    for path, items in timeless((sample / "replies.json").read_text()).items():
        sent = json.dumps(server.call(reader, "GET", path)["items"])
        for item in items:
            if path == "/firms":
                item.setdefault("contract_months", None)
            deadline = item if path == "/deadlines" else item.get("deadline")
            if deadline:
                deadline.setdefault("contract_months", None)
                deadline.setdefault("exposure", None)  # The first two releases didn't send this.
                deadline.update(moved.get(deadline["firm"], {}))
        assert timeless(sent) == items, (path, sent)


def due(server, reader, firm):
    deadline = server.call(reader, "GET", f"/firms/{firm}")["deadline"]
    return deadline["due_on"], deadline["contract_months"], deadline["tier_lowered_on"]


def withdraw_newest(server, officer, firm):
    entry = server.call(officer, "GET", f"/firms/{firm}/log")["items"][0]
    server.call(officer, "POST", f"/firms/{firm}/log/{entry['id']}/withdrawal", {"reason": "Typo"})


def check_longer_contracts(server, pat, rita):
    # Both have an interval of 24. Three medium services share mail, and used to share former.
    shared = {"tier": "high", "review_every_months": 12, "service": "cards", "criticality": "medium",
              "chain": ["former"], "raised_by_sharing": True}
    former = {"due_on": "2026-11-01", "contract_months": None, "because": shared, "tier_lowered_on": "2027-01-08"}
    mail = {"due_on": "2026-12-01", "contract_months": None}
    expect_same_lists(server, rita, WITH_LONGER_CONTRACTS, former=former, mail=mail)
    overdue = server.call(rita, "GET", "/deadlines?overdue=true&due_by=2027-01-07")["items"]
    assert [item["firm"] for item in overdue] == ["wages", "former", "mail"], overdue

    began = today()
    server.call(pat, "DELETE", "/services/cards-2/suppliers/mail", status=204)
    assert due(server, rita, "mail") in [("2026-12-01", None, day) for day in [began, today()]]

    # Both had an interval of 3 cleared. That release remembered it only for wages, which was overdue.
    withdraw_newest(server, rita, "print")
    assert due(server, rita, "print") == ("2028-06-01", None, None)
    for months in [6, None]:
        server.call(pat, "PATCH", "/firms/wages", {"contract_months": months})
    assert due(server, rita, "wages") == ("2026-09-01", 3, None)


def check_what_is_now_refused(server, pat, rita):
    # A stored report of 2,000 years counts until it's withdrawn.
    in_2026 = "/firms/blank/audit-gaps?from=2026-01-01&to=2026-12-31"
    assert server.call(rita, "GET", in_2026)["gaps"] == []
    withdraw_newest(server, rita, "blank")
    assert [gap["days"] for gap in server.call(rita, "GET", in_2026)["gaps"]] == [365]

    # A stored name that looks blank doesn't stop other changes.
    assert server.call(pat, "PATCH", "/firms/blank", {"contract_months": 3})["name"] == "\N{SOFT HYPHEN}"
    assert server.call(pat, "PATCH", "/services/payroll", {"criticality": "low"})["name"] == "\N{SOFT HYPHEN}"

    # Names that only clash now can be sent back as they are, and in no other spelling.
    for path, name in [("/firms/yk", "Yapı Kredi"), ("/firms/yk-2", "YAPI KREDI"), ("/services/cards", "Kart Basım")]:
        server.call(pat, "PATCH", path, {"name": name})
        assert server.call(pat, "PATCH", path, {"name": name.lower()}, 409)["error"] == "name_taken"


def check_first_contracts(server, pat, rita):
    expect_same_lists(server, rita, BEFORE_CONTRACTS)

    # An interval counts from a stored review, but doesn't apply to a tier that was already lost.
    for firm in ["former", "host"]:
        server.call(pat, "PATCH", f"/firms/{firm}", {"contract_months": 1})
    listed = [(item["firm"], item["due_on"]) for item in server.call(rita, "GET", "/deadlines")["items"]]
    assert listed == [("wages", "2026-06-01"), ("acme", "2027-01-18"), ("host", "2027-02-08")], listed


def check_first_exposures(server, pat, rita):
    expect_same_lists(server, rita, BEFORE_EXPOSURES)

    # The stored incidents are ordinary, so they expose nobody. A new major one follows stored links.
    server.call(pat, "PUT", "/firms/wages/subcontractors/cloud", status=204)
    assert server.call(rita, "GET", "/exposures")["items"] == []
    outage = {"date": "2027-01-04", "summary": "Down", "severity": "major"}
    server.call(rita, "POST", "/firms/cloud/incidents", outage, 201)
    assert server.call(rita, "GET", "/firms/acme")["deadline"]["due_on"] == "2027-01-18"


def check_legacy_reviews_and_names(server, pat, rita):
    expect_same_lists(server, rita, BEFORE_COVERS)

    assert server.call(pat, "DELETE", "/firms/cloud", status=409)["error"] == "was_relied_on"
    server.call(pat, "DELETE", "/firms/spare", status=204)

    # A stored review goes on covering an incident that was logged after its date. A copy doesn't.
    review = server.call(rita, "GET", "/firms/acme/log")["items"][0]
    report = {"from": "2026-01-01", "to": "2026-12-31", "summary": "SOC 2"}
    server.call(rita, "POST", "/firms/acme/audit-reports", report, 201)
    assert due(server, rita, "acme") == ("2027-06-01", None, None)
    server.call(rita, "POST", f"/firms/acme/log/{review['id']}/withdrawal", {"reason": "Typo"})
    server.call(rita, "POST", "/firms/acme/reviews", {"date": "2026-12-01", "summary": "Fine"}, 201)
    assert due(server, rita, "acme") == ("2026-12-04", None, None)

    # Names that would now be refused don't stop other changes, and one that clashes can be sent back.
    for service in ["cards", "cards-2", "post"]:
        server.call(pat, "PATCH", f"/services/{service}", {"criticality": "high"})
        server.call(pat, "PUT", f"/services/{service}/suppliers/cloud-2", status=204)
    server.call(pat, "PATCH", "/services/cards-2", {"name": "Card  Issuing", "criticality": "low"})
    server.call(pat, "PATCH", "/firms/cloud", {"name": "Cloud Hosting"})
    for firm in server.call(pat, "GET", "/firms")["items"]:
        assert server.call(pat, "PATCH", f"/firms/{firm['id']}", {"contract_months": 3})["name"] == firm["name"]


def check_freeing_a_name(server, pat, suffixes):
    """A name stays taken until both of those that share it have been renamed, in this order."""
    for path, stem, third in [
        ("/services", "cards", {"id": "third", "name": "Card Issuing", "criticality": "low"}),
        ("/firms", "cloud", {"id": "third", "name": "Cloud Hosting"}),
    ]:
        respelt = {"name": third["name"].upper()}
        assert server.call(pat, "PATCH", f"{path}/{stem}{suffixes[0]}", respelt, 409)["error"] == "name_taken"
        for suffix in suffixes:
            assert server.call(pat, "POST", path, third, 409)["error"] == "name_taken"
            server.call(pat, "PATCH", f"{path}/{stem}{suffix}", {"name": f"Free{suffix}"})
        server.call(pat, "POST", path, third, 201)


def main():
    with opened(WITH_LONGER_CONTRACTS) as (server, pat, rita):
        check_longer_contracts(server, pat, rita)
        check_what_is_now_refused(server, pat, rita)
    with opened(BEFORE_CONTRACTS) as (server, pat, rita):
        check_first_contracts(server, pat, rita)
    with opened(BEFORE_EXPOSURES) as (server, pat, rita):
        check_first_exposures(server, pat, rita)
    with opened(BEFORE_COVERS) as (server, pat, rita):
        check_legacy_reviews_and_names(server, pat, rita)
    for suffixes in [["", "-2"], ["-2", ""]]:
        with opened(BEFORE_COVERS) as (server, pat, _):
            check_freeing_a_name(server, pat, suffixes)


main()
