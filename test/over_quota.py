#!/usr/bin/env python3
"""Switches a full farm's driver, after one result on the old driver has taken it past the quota."""
from harness import batch, call, print_times, report, sign_in, start


def card(gpu, driver):
    return batch(gpu, driver, width=3)


def count_tested():
    count, cursor = 0, ""
    while cursor is not None:
        page = call(machine, "GET /combinations?limit=1000&from=*", at=cursor)
        count += sum(item["status"] != "retired" for item in page["items"])
        cursor = page["next"]
    return count


server = start()
try:
    root, machine = sign_in()
    for gpu in range(200):
        report(machine, 1, card(gpu, "551"), 0)
    call(root, "POST /replacements", {"field": "driver", "from": "551", "to": "552"}, status=201)
    report(machine, 2, card(0, "552"), 0)
    report(machine, 2, card(0, "551")[:1], 0)

    # Each of these retires as many as it adds.
    for gpu in range(1, 200):
        report(machine, 2, card(gpu, "552"), 0.9)
    assert call(machine, "GET /blockers/today")["blocking"] == 199_000
    assert count_tested() == 200_001
    assert report(machine, 2, card(200, "552")[:1], 0, status=409)["error"] == "quota"
finally:
    server.kill()
    print_times()
