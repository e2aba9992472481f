#!/usr/bin/env python3
"""Moves a full quota of combinations to a new driver, grows a waiver, and forgets the old driver."""
import sys

from harness import batch, call, print_times, report, sign_in, start

# The length of each name. slow/full_farm.sh passes the longest.
WIDTH = int(sys.argv[1]) if len(sys.argv) > 1 else 3


def driver(version):
    return f"{version:0{WIDTH}}"


def card(gpu, version):
    return batch(gpu, driver(version), WIDTH)


def update_to(version):
    wanted = {"field": "driver", "from": driver(version - 1), "to": driver(version)}
    return call(root, "POST /replacements", wanted, status=201)["handed_over"]


def totals():
    today = call(machine, "GET /blockers/today")
    return today["blocking"], today["excused"]


server = start()
try:
    root, machine = sign_in()
    for gpu in range(200):
        report(machine, 1, card(gpu, 551), 0.04)
    wanted = {"title": "t", "limit": 0.05, "until": {"date": "9999-01-01"}}
    wanted["combinations"] = card(0, 551)
    waiver = call(root, "POST /waivers", wanted, status=201)["id"]

    # Each batch makes its own room. They all fail, so the totals show that all of 551 is retired.
    assert report(machine, 2, card(0, 552), 0.04, status=409)["error"] == "quota"
    assert update_to(552) == 0
    for gpu in range(200):
        report(machine, 2, card(gpu, 552), 0.04)
    assert totals() == (199_000, 1_000)

    # One request hands over all of them again.
    assert update_to(552) == 200_000

    # The waiver keeps each predecessor, so it grows far past what a request can name.
    for version in range(553, 581):
        assert update_to(version) == 0
        report(machine, version, card(0, version), 0.04)
    held = call(root, "GET /waivers/*", at=waiver)["combinations"]
    assert [entry["hold"] for entry in held] == ["held"] * 30_000
    assert sum(entry["status"] == "retired" for entry in held) == 29_000
    assert totals() == (199_000, 1_000)
    call(root, "DELETE /waivers/*", at=waiver, status=204)
    assert totals() == (200_000, 0)

    # One request forgets a whole farm, which then needs room to come back.
    assert call(root, "POST /combinations/forget", {"driver": driver(551)})["forgotten"] == 200_000
    assert call(machine, "GET /combinations?driver=*", at=driver(551))["items"] == []
    assert len(call(root, "GET /waivers/*", at=waiver)["combinations"]) == 29_000
    assert totals() == (200_000, 0)
    assert report(machine, 600, card(0, 551), 0.04, status=409)["error"] == "quota"
finally:
    server.kill()
    print_times()
