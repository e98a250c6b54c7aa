#!/usr/bin/env python3
"""Notes batches from a pot that has had 7,000 top-ups, while someone squeezes into another pot.

The top-ups take minutes, so the gate leaves this out. After `stet build`, run it on a new database:

    DATA=$(mktemp -d) PORT=8090 PROGRAM=tmp/main PYTHONPATH=test kit/bin/with-database slow/topped_up.py
"""
import random
from fractions import Fraction

from service import get, post, running, squeezing_into

rng = random.Random(1)

with running():
    paints = [post("/paints", name=f"paint {n}")["id"] for n in range(100)]
    source, busy = post("/pots", name="A")["id"], post("/pots", name="B")["id"]
    add = [{"paint_id": paint, "grams": 1} for paint in paints]
    post(f"/pots/{source}/batches", add=add)
    for turn in range(7000):
        post(f"/pots/{source}/weighings", grams=Fraction(rng.randint(90_000, 99_999), 1000))
        grams = Fraction(rng.randint(10_000, 15_000), 1000)
        mixture = post(f"/pots/{source}/squeezes", paint_id=paints[turn % 100], grams=grams)["pot_mixture_id"]

    with squeezing_into(busy, paints[0]):
        for turn in range(3):
            cup = post("/pots", name=f"cup {turn}")["id"]
            post(f"/pots/{cup}/batches", scoop={"pot_id": source, "mixture_id": mixture, "grams": 1}, add=add)
            assert get(f"/pots/{cup}")["grams"] == 101
