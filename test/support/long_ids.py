"""Ids of the greatest length allowed, by number."""


def firm(number):
    return f"f{number:039}"


def service(number):
    return f"s{number:039}"


def link(user, used):
    return f"/firms/{firm(user)}/subcontractors/{firm(used)}"
