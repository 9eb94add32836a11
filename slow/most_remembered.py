#!/usr/bin/env python3
"""Makes every kind of write on a full register, until each firm keeps the 50 chains that README.md allows.

Any write may be left to rewrite the journal after a large one, so the small ones come in every round.
It takes several minutes, and about 11 GB of disk. Run it in an empty folder, with PROGRAM and PORT set.
"""
import pathlib
import sys

sys.path.insert(0, str(pathlib.Path(__file__).resolve().parent.parent / "test"))
from support.full_register import FIRMS, FullRegister
from support.long_ids import firm, service
from support.server import Server


def write_accounts(name):
    with server.another_caller() as caller:
        ada = caller.log_in("ada")
        person = {"name": name, "password": f"{name} password", "role": "procurement"}
        added = caller.call(ada, "POST", "/staff", person, 201)
        change = {"old_password": person["password"], "new_password": "another password"}
        token = caller.call(caller.log_in(name), "POST", "/password", change)["token"]
        caller.call(token, "POST", "/logout", status=204)
        caller.call(ada, "DELETE", f"/staff/{added['id']}", status=204)


def write_log():
    """Nearly every firm uses the last, so its major incident moves nearly every deadline."""
    last, event = f"/firms/{firm(FIRMS - 1)}", {"date": "2024-01-01", "summary": "Noted"}
    with server.another_caller() as caller:
        caller.call(rita, "POST", f"{last}/reviews", event, 201)
        caller.call(rita, "POST", f"{last}/audit-reports", {"from": "2024-01-01", "to": "2026-12-31", "summary": "SOC 2"}, 201)
        outage = caller.call(rita, "POST", f"{last}/incidents", dict(event, severity="major"), 201)["id"]
        caller.call(rita, "POST", f"/firms/{firm(0)}/assessments", dict(event, incident=outage), 201)
        caller.call(rita, "POST", f"{last}/log/{outage}/withdrawal", {"reason": "Mistake"})


def replace_a_service():
    register.call("DELETE", f"/services/{service(0)}/suppliers/{firm(0)}", None, 204)
    register.call("DELETE", f"/services/{service(1)}", None, 204)
    register.call("POST", "/services", {"id": service(1), "name": "S1", "criticality": "low"}, 201)
    for n in [1, 0]:
        register.call("PUT", f"/services/{service(n)}/suppliers/{firm(0)}", None, 204)


with Server() as server:
    rita = server.hire("rita", "risk_officer")
    register = FullRegister(server)

    # That's today's chain, 15 for old intervals, and 6, 12 and 16 for critical, high and medium.
    for months in range(1, 17):
        register.give_every_firm(months)
        register.raise_and_lower(times=1)
        register.cut_and_mend()
        write_accounts(f"temp{months}")
        write_log()
        register.print_costs()
    replace_a_service()
    register.expect_every_firm_medium()
    register.print_costs()

with Server():
    register.expect_every_firm_medium()
