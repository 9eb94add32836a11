#!/usr/bin/env python3
"""Checks that a full register takes every write, as all of its firms lose tiers and intervals."""
from support.full_register import FullRegister
from support.server import Server

with Server() as server:
    register = FullRegister(server)
    register.raise_and_lower(times=3)
    for months in [1, 3, 6, 12]:
        register.give_every_firm(months)
        register.raise_and_lower(times=2)
        register.cut_and_mend()
    register.expect_every_firm_medium()
    register.print_costs()
