#!/usr/bin/env python3
"""Fills the quotas of combinations and waivers, with the longest names, and then kills and restarts."""
from harness import PASSWORD, batch, call, log_in, print_times, report, sign_in, start


def waive(combinations, status=201):
    waiver = {"title": "t" * 200, "limit": 0.2, "until": {"milestone": "gold"}}
    return call(pat, "POST /waivers", dict(waiver, combinations=combinations), status=status)


server = start()
try:
    root, machine = sign_in()
    call(root, "POST /members", {"name": "pat", "password": PASSWORD, "role": "programmer"}, status=201)
    pat = log_in("pat")
    call(root, "PUT /milestones/gold", {"date": "9999-01-01", "is_release": True})

    # 200,000 failing combinations.
    for gpu in range(200):
        report(machine, 1, batch(gpu), 0.1)
    assert report(machine, 1, batch(200), 0.1, status=409)["error"] == "quota"

    # The largest waivers at the deepest overlap, and then small ones up to 5,000.
    large = [waive(batch(gpu))["id"] for gpu in range(3) for _ in range(10)]
    part = {"title": "part", "combinations": batch(0)[1:]}
    call(pat, "POST /waivers/*/split", part, large[0], 201)
    call(pat, "PATCH /waivers/*", {"title": "renamed"}, large[1])
    wanted = {"until": {"date": "9999-12-31"}, "reason": "r" * 2000}
    asked = call(pat, "POST /waivers/*/extensions", wanted, large[1], 201)
    call(root, "POST /extensions/*/approve", at=asked["id"])
    call(pat, "DELETE /waivers/*", at=large[2], status=204)
    for combination in [each for gpu in range(3, 8) for each in batch(gpu)][:4970]:
        waive([combination])
    assert waive(batch(9), status=409)["error"] == "quota"
    call(root, "PUT /milestones/gold", {"date": "9999-02-01", "is_release": True})

    # One batch trims 10,000 holds.
    receipts = [report(machine, build, batch(1), 0) for build in (2, 3, 4)]
    assert [len(receipt["trimmed"]) for receipt in receipts] == [0, 0, 1000]
    call(root, "POST /combinations/retire", {"combinations": batch(2)}, status=204)

    # A new card takes the retired one's room, and no more.
    report(machine, 5, batch(200), 0.1)
    assert report(machine, 5, batch(201), 0.1, status=409)["error"] == "quota"

    # Forgetting the retired card leaves ten waivers with nothing.
    assert call(root, "POST /combinations/forget", {"driver": "d" * 64})["forgotten"] == 1000

    server.kill()
    server.wait()
    server = start()
    today = call(machine, "GET /blockers/today?limit=1000")
    assert (today["blocking"], today["excused"]) == (193_030, 5_970), today["blocking"]
    assert call(machine, "GET /blockers/release?limit=1000")["blocking"] == 199_000
    assert call(pat, "GET /combinations?gpu=none")["items"] == []
    assert len(call(pat, "GET /waivers?status=recovered")["items"]) == 10
    assert len(call(pat, "GET /waivers?status=withdrawn")["items"]) == 11
    assert len(call(pat, "GET /waivers/*", at=large[1])["combinations"]) == 1000

    server.terminate()
    assert server.wait(60) == 0, "the server didn't stop cleanly"
finally:
    server.kill()
    print_times()
