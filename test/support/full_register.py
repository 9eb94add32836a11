"""A full register, in which every service relies on nearly every firm by a chain of 20 long ids."""
import concurrent.futures
import random
import time

from support.long_ids import firm, link, service

SERVICES, FIRMS, LINKS, CALLERS = 1_000, 10_000, 49_900, 8
LINE = 19  # The firms before this one form a line, whose last uses all the others.


class FullRegister:
    def __init__(self, server):
        self.server, self.pat, self.slowest = server, server.hire("pat", "procurement"), 0
        self.share([("POST", "/services", {"id": service(n), "name": f"S{n}", "criticality": "low"}, 201)
                    for n in range(SERVICES)])
        self.call("POST", "/firms", {"id": firm(0), "name": "F0"}, 201)
        self.share([("PUT", f"/services/{service(n)}/suppliers/{firm(0)}", None, 204) for n in range(SERVICES)])
        self.share([("POST", "/firms", {"id": firm(n), "name": f"F{n}"}, 201) for n in range(1, FIRMS)])

        # The line's first link comes last, so that the others need no tracing.
        links = {(min(n, LINE) - 1, n) for n in range(2, FIRMS)}
        chance = random.Random(1)
        while len(links) < LINKS - SERVICES - 1:
            links.add(tuple(chance.sample(range(LINE, FIRMS), 2)))
        self.share([("PUT", link(user, used), None, 204) for user, used in links])
        self.call("PUT", link(0, 1), None, 204)

    def call_each(self, calls):
        with self.server.another_caller() as caller:
            for call in calls:
                began = time.monotonic()
                reply = caller.call(self.pat, *call)
                self.slowest = max(time.monotonic() - began, self.slowest)
        return reply

    def call(self, *call):
        return self.call_each([call])

    def share(self, calls):
        with concurrent.futures.ThreadPoolExecutor(CALLERS) as callers:
            list(callers.map(self.call_each, [calls[n::CALLERS] for n in range(CALLERS)]))

    def give_every_firm(self, months):
        self.share([("PATCH", f"/firms/{firm(n)}", {"contract_months": months}) for n in range(FIRMS)])

    def raise_and_lower(self, times):
        for criticality in ["high", "medium", "low"] * times:
            self.call("PATCH", f"/services/{service(0)}", {"criticality": criticality})

    def cut_and_mend(self):
        for method in ["DELETE", "PUT"]:
            self.call(method, link(0, 1), None, 204)

    def expect_every_firm_medium(self):
        with self.server.another_caller() as caller:
            firms = caller.all_items(self.pat, "/firms")
        ratings = [(item["reliance"]["tier"], item["service_count"]) for item in firms]
        assert ratings == [("medium", SERVICES)] * FIRMS

    def print_costs(self):
        print(f"slowest write: {self.slowest:.1f} s")
        self.server.print_peak_memory()
