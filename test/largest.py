#!/usr/bin/env python3
"""Sends the largest mixtures that the limits allow through each route.

Thousands of top-ups would take minutes to send, so their outcome is put straight in the database.
"""
import os
import random
import shutil
import subprocess
import sys
import time

from service import call, get, post, running, squeezing_into

PAINTS, BITS, LARGE_POTS, SMALL_POTS, ANCESTORS = 100, 131_072, 10, 2_000, 20_000
rng = random.Random(1)

if not shutil.which("psql"):
    with open(os.environ["SKIP_FILE"], "w") as reason:
        reason.write("psql isn't installed")
    sys.exit(0)


def run_sql(statements):
    command = ["psql", "--quiet", "--single-transaction", "-v", "ON_ERROR_STOP=1", "-f", "-"]
    subprocess.run([*command, os.environ["DATABASE_URL"]], input=statements, text=True, check=True)


def timed(method, path, body=None):
    start = time.monotonic()
    status, reply = call(method, path, body)
    print(f"{time.monotonic() - start:6.2f} s  {status}  {method} {path}", flush=True)
    return status, reply


def seed():
    """Pot n holds mixture n, and the last pot's has a long line of ancestors."""
    pots, mixtures = LARGE_POTS + SMALL_POTS, LARGE_POTS + SMALL_POTS + ANCESTORS
    large = [
        f"({pot}, {paint}, '\\x{rng.getrandbits(BITS - 40):0{BITS // 4 - 10}x}')"
        for pot in range(1, LARGE_POTS + 1)
        for paint in range(1, PAINTS + 1)
    ]

    # No entries led to these states, so the database's rules about them are off while they go in.
    run_sql(f"""
        alter table entry disable trigger user;
        alter table pot_state disable trigger user;
        insert into paint (name, name_key) select n, n from generate_series(1, {PAINTS + 1}) n;
        insert into pot (name, name_key) select n, n from generate_series(1, {pots}) n;
        insert into entry (noted_by, kind, at, pot_id, grams, paint_id)
          select 1, 'squeeze', '2020-01-01', least(n, {pots}), 1, 1 from generate_series(1, {mixtures}) n;
        insert into mixture (entry_id, base_id, base_grams)
          select n, case when n > {pots} then n - 1 end, (n > {pots})::int from generate_series(1, {mixtures}) n;
        insert into mixture_part values {", ".join(large)};
        insert into mixture_part select n, 1, '\\x01' from generate_series({LARGE_POTS + 1}, {mixtures}) n;
        insert into pot_state (entry_id, pot_id, at, grams, mixture_id)
          select id, pot_id, at, 50000, id from entry;
        alter table entry enable trigger user;
        alter table pot_state enable trigger user;
        analyze
        """)
    return pots, mixtures


with running():
    last_pot, last_mixture = seed()
    for path in [f"/mixtures/{last_mixture}/ancestry", f"/pots/{last_pot}/entries", "/pots"]:
        status, page = timed("GET", path)
        assert status == 200 and len(page["items"]) == 100

    for path in ["/pots/1", "/mixtures/1"]:
        status, reply = timed("GET", path)
        assert status == 200 and len(reply["shares"]) == PAINTS

    # Once pot 1 is used up, its color has to be made from another large mixture.
    passage = post(f"/canvases/{post('/canvases', name='Harbor')['id']}/passages", name="sky")["id"]
    post(f"/passages/{passage}/coats", pot_id=1, grams=50_000)
    post("/pots/2/weighings", grams=0.001)
    status, reply = timed("GET", f"/passages/{passage}/retouch")
    assert status == 200 and reply["plan"]["pot"]["id"] == 2 and len(reply["plan"]["add"]) == PAINTS - 1

    # The heaviest batch of it has a scoop from a large mixture, and a squeeze of nearly every paint.
    status, plan = timed("GET", f"/passages/{passage}/batch?grams=100000&step=0.001")
    assert status == 200 and len(plan["makes"]) == PAINTS and plan["missing"] == []
    assert plan["scoop"]["pot_id"] <= LARGE_POTS and len(plan["add"]) >= PAINTS - 1
    assert plan["scoop"]["grams"] + sum(item["grams"] for item in plan["add"]) == 100_000

    # Half of this color is a paint that no other pot has, so a small pot needs its own weight of
    # that. They all tie, until one is the lightest, wherever it is on the shelf.
    used_up = post("/pots", name="used up")["id"]
    post(f"/pots/{used_up}/squeezes", paint_id=1, grams=1)
    color = post(f"/pots/{used_up}/squeezes", paint_id=PAINTS + 1, grams=1)["pot_mixture_id"]
    post(f"/pots/{used_up}/weighings", grams=0)
    for pot, grams in [(LARGE_POTS + 1, 50_000), (last_pot, 3), (last_pot // 2, 2), (last_pot - 1, 1)]:
        assert timed("POST", f"/pots/{pot}/weighings", {"grams": grams})[0] == 201
        status, reply = timed("GET", f"/mixtures/{color}/retouch")
        assert status == 200 and reply["plan"]["pot"]["id"] == pot
        add = [(item["paint_id"], item["grams"]["exact"]) for item in reply["plan"]["add"]]
        assert add == [(PAINTS + 1, str(grams))]

    # There's room for one more top-up of a full pot, but not for another paint or a second one.
    status, reply = timed("POST", "/pots/3/squeezes", {"paint_id": PAINTS + 1, "grams": 1})
    assert (status, reply["code"]) == (409, "too_many_paints")
    assert timed("POST", "/pots/3/squeezes", {"paint_id": 1, "grams": 49_999.999})[0] == 201
    post("/pots/3/weighings", grams=50_000)
    status, reply = timed("POST", "/pots/3/squeezes", {"paint_id": 1, "grams": 49_999.997})
    assert (status, reply["code"]) == (409, "fractions_too_long")
    status, reply = timed("POST", "/pots/4/scoops", {"from_pot_id": 5, "grams": 1})
    assert (status, reply["code"]) == (409, "fractions_too_long")

    status, _ = timed("POST", "/pots/1/scoops", {"from_pot_id": 3, "grams": 1})
    assert status == 201
    assert timed("POST", "/pots/1/scoops", {"from_pot_id": 3, "grams": 1})[0] == 201
    assert get("/pots/1")["shares"] == get("/pots/3")["shares"]

    # The longest batch has every paint, each with the longest name that JSON can give it. It takes
    # seconds, and someone works on another pot meanwhile.
    cup = post("/pots", name="cup")["id"]
    add = [{"paint_id": paint, "paint": "🎨" * 100, "grams": 0.001} for paint in range(1, PAINTS + 2)]
    scoop = {"pot_id": 6, "mixture_id": 6, "grams": 0.001}
    assert timed("POST", f"/pots/{cup}/batches", {"add": add})[0] == 400
    status, reply = timed("POST", f"/pots/{cup}/batches", {"scoop": scoop, "add": add[-1:]})
    assert (status, reply["code"]) == (409, "too_many_paints")
    with squeezing_into(post("/pots", name="busy")["id"], 1):
        status, reply = timed("POST", f"/pots/{cup}/batches", {"scoop": scoop, "add": add[:-1]})
    assert status == 201 and len(reply["entry_ids"]) == PAINTS + 1
    assert timed("DELETE", f"/entries/{reply['id']}")[0] == 204
    assert get(f"/pots/{cup}/entries")["items"] == [] and get("/pots/6")["grams"] == 50_000

    # A return can be stirred into a mixture that has its shares, even at the limit. In any other, it
    # meets a squeeze's limits. Pot 1 has pot 3's color, under another id.
    coat = post(f"/passages/{passage}/coats", pot_id=1, grams=1)["id"]
    held = post("/pots/1/scoops", from_pot_id=3, grams=1)["pot_mixture_id"]
    status, reply = timed("POST", f"/entries/{coat}/returns", {"grams": 0.5})
    assert status == 201 and reply["pot_mixture_id"] > held
    assert get("/pots/1")["shares"] == get("/pots/3")["shares"]
    for paint, grams, code in [(PAINTS + 1, 1, "too_many_paints"), (1, 99_999.499, "fractions_too_long")]:
        post("/pots/1/weighings", grams=0)
        post("/pots/1/squeezes", paint_id=paint, grams=grams)
        status, reply = timed("POST", f"/entries/{coat}/returns", {"grams": 0.5})
        assert (status, reply["code"]) == (409, code)

    coat = post(f"/passages/{passage}/coats", pot_id=7, grams=50_000)["id"]
    post("/pots/7/squeezes", paint_id=1, grams=50_000)
    status, reply = timed("POST", f"/entries/{coat}/returns", {"grams": 50_000})
    assert status == 201 and reply["pot_grams"] == 100_000
    assert timed("DELETE", f"/entries/{reply['id']}")[0] == 204
