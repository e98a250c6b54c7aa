#!/usr/bin/env python3
"""Eight assistants scoop, paint, mix batches and return paint at once, through two copies of the server."""
import random
from collections import Counter
from concurrent.futures import ThreadPoolExecutor

from service import PORT, call, get, get_all, post, running, shares_in


def assist(number):
    rng, statuses = random.Random(number), Counter()
    for _ in range(40):
        source, target = rng.sample(pots, 2)
        body = {"from_pot_id": source, "grams": rng.randint(1, 20)}
        status, reply = call("POST", f"/pots/{target}/scoops", body, PORT + number % 2)
        assert status == 201 or (status == 409 and reply["code"] == "not_enough_paint"), (status, reply)
        statuses[status] += 1
    return statuses


def paint_sky(number):
    """Returns the ids of the coats, which are from a pot of the assistant's own."""
    pot = post("/pots", name=f"assistant {number}'s")["id"]
    post(f"/pots/{pot}/squeezes", paint_id=paints[0], grams=1)
    replies = [call("POST", f"/passages/{sky}/coats", {"pot_id": pot}, PORT + number % 2) for _ in range(10)]
    assert all(status == 201 for status, _ in replies), replies
    return [reply["id"] for _, reply in replies]


def mix_batches(number):
    """Returns how many batches were kept. Each takes 1 g of the stock, and some are undone."""
    port, kept = PORT + number % 2, 0
    for turn in range(10):
        pot = post("/pots", name=f"batch {number}.{turn}")["id"]
        add = [{"paint_id": paint, "grams": 1} for paint in paints]
        status, reply = call("POST", f"/pots/{pot}/batches", {"scoop": from_stock, "add": add}, port)
        assert status == 201 or (status == 409 and reply["code"] == "pot_changed"), (status, reply)
        is_kept = status == 201
        if is_kept and turn % 2:
            status, reply = call("DELETE", f"/entries/{reply['entry_ids'][turn % 4]}", port=port)
            assert status == 204 or (status == 409 and reply["code"] == "out_of_order"), (status, reply)
            is_kept = status == 409
        expected = 4 if is_kept else 0
        assert get(f"/pots/{pot}")["grams"] == len(get_all(f"/pots/{pot}/entries")) == expected
        kept += is_kept
    return kept


def put_back(number):
    """Returns how many returns of 1 g were kept. Some are undone."""
    port, kept = PORT + number % 2, 0
    for turn in range(10):
        status, reply = call("POST", f"/entries/{weighed_coat}/returns", {"grams": 1}, port)
        assert status == 201 or (status == 409 and reply["code"] == "not_enough_paint"), (status, reply)
        is_kept = status == 201
        if is_kept and turn % 2:
            status, reply = call("DELETE", f"/entries/{reply['id']}", port=port)
            assert status == 204 or (status == 409 and reply["code"] == "out_of_order"), (status, reply)
            is_kept = status == 409
        kept += is_kept
    return kept


with running(PORT), running(PORT + 1):
    paints = [post("/paints", name=name)["id"] for name in ["red", "yellow", "blue"]]
    pots = [post("/pots", name=f"pot {n}")["id"] for n in range(3)]
    for pot, paint in zip(pots, paints):
        post(f"/pots/{pot}/squeezes", paint_id=paint, grams=30)

    with ThreadPoolExecutor(8) as pool:
        statuses = sum(pool.map(assist, range(8)), Counter())

    # Each paint's 30 g is all still there, and each scoop is in two pots' entries.
    totals = Counter()
    for pot in pots:
        reply = get(f"/pots/{pot}")
        for paint, share in shares_in(reply).items():
            totals[paint] += share * reply["grams"]
    assert totals == {paint: 30 for paint in paints}, totals
    assert sum(len(get_all(f"/pots/{pot}/entries")) for pot in pots) == 3 + 2 * statuses[201]
    assert statuses[201] > 100, statuses

    # Each coat is accepted, and covers those that were noted before it.
    sky = post(f"/canvases/{post('/canvases', name='Harbor')['id']}/passages", name="sky")["id"]
    with ThreadPoolExecutor(8) as pool:
        coats = sum(pool.map(paint_sky, range(8)), [])
    assert [coat["id"] for coat in get_all(f"/passages/{sky}/coats")] == sorted(coats, reverse=True)

    # The stock gives just what the batches that were kept have, and they're refused once it's empty.
    stock = post("/pots", name="stock")["id"]
    color = post(f"/pots/{stock}/squeezes", paint_id=paints[0], grams=30)["pot_mixture_id"]
    from_stock = {"pot_id": stock, "mixture_id": color, "grams": 1}
    with ThreadPoolExecutor(8) as pool:
        kept = sum(pool.map(mix_batches, range(8)))
    assert kept == 30 - get(f"/pots/{stock}")["grams"] == len(get_all(f"/pots/{stock}/entries")) - 1
    assert kept > 20, kept

    # No more than a coat's 30 g comes back, into a pot that has since had 10 g of another paint.
    jar = post("/pots", name="jar")["id"]
    post(f"/pots/{jar}/squeezes", paint_id=paints[0], grams=30)
    weighed_coat = post(f"/passages/{sky}/coats", pot_id=jar, grams=30)["id"]
    post(f"/pots/{jar}/squeezes", paint_id=paints[1], grams=10)
    with ThreadPoolExecutor(8) as pool:
        kept = sum(pool.map(put_back, range(8)))
    reply = get(f"/pots/{jar}")
    assert {paint: share * reply["grams"] for paint, share in shares_in(reply).items()} == {paints[0]: kept, paints[1]: 10}
    assert 20 < kept <= 30, kept
