#!/usr/bin/env python3
"""Eight assistants scoop among three pots at once, through two copies of the server."""
import random
from collections import Counter
from concurrent.futures import ThreadPoolExecutor

from service import PORT, call, get, get_all, post, running, shares_in


def assist(number):
    rng, statuses = random.Random(number), Counter()
    for _ in range(40):
        source, target = rng.sample(pots, 2)
        body = {"from_pot_id": source, "grams": rng.randint(1, 20)}
        status, reply = call("POST", f"/pots/{target}/scoops", body, PORT + number % 2)
        assert status == 201 or (status == 409 and reply["code"] == "not_enough_paint"), (status, reply)
        statuses[status] += 1
    return statuses


with running(PORT), running(PORT + 1):
    paints = [post("/paints", name=name)["id"] for name in ["red", "yellow", "blue"]]
    pots = [post("/pots", name=f"pot {n}")["id"] for n in range(3)]
    for pot, paint in zip(pots, paints):
        post(f"/pots/{pot}/squeezes", paint_id=paint, grams=30)

    with ThreadPoolExecutor(8) as pool:
        statuses = sum(pool.map(assist, range(8)), Counter())

    # Each paint's 30 g is all still there, and each scoop is in two pots' entries.
    totals = Counter()
    for pot in pots:
        reply = get(f"/pots/{pot}")
        for paint, share in shares_in(reply).items():
            totals[paint] += share * reply["grams"]
    assert totals == {paint: 30 for paint in paints}, totals
    assert sum(len(get_all(f"/pots/{pot}/entries")) for pot in pots) == 3 + 2 * statuses[201]
    assert statuses[201] > 100, statuses
