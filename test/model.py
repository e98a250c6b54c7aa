#!/usr/bin/env python3
"""Plays months of random studio work, and compares every answer with a plain model."""
import random
from collections import Counter
from fractions import Fraction

from plain import poured, scaled_to, shares, weight
from service import call, get, get_all, post, running, shares_in

rng, batch_rng, return_rng = random.Random(1), random.Random(2), random.Random(3)


def some_of(grams):
    """A weight that a scale could show, which is sometimes all of it."""
    return grams if rng.random() < 0.25 else Fraction(rng.randint(1, int(grams * 1000)), 1000)


def needed(pot, color, least):
    batch = max(least, *(grams / color[paint] for paint, grams in pot.items()))
    return batch - weight(pot)


def check_retouch(pots, passage, color, least):
    reply = get(f"/passages/{passage}/retouch?min_grams={least}")
    assert shares_in(reply) == color
    usable = {id: pot for id, pot in pots.items() if pot and pot.keys() <= color.keys()}
    if not usable:
        assert reply["plan"] is None
        return "no pot"

    plan = reply["plan"]
    best = min(usable, key=lambda id: (needed(usable[id], color, least), -weight(usable[id]), id))
    assert plan["pot"]["id"] == best
    add = {item["paint_id"]: Fraction(item["grams"]["exact"]) for item in plan["add"]}
    assert all(grams > 0 for grams in add.values())
    assert shares(poured(pots[best], add)) == color
    assert weight(add) == Fraction(plan["total_grams"]["exact"]) == needed(pots[best], color, least)
    for item in plan["add"]:
        assert abs(Fraction(item["grams"]["rounded"]) - add[item["paint_id"]]) <= Fraction(1, 2000)
    return "a pot"


def planned_batch(pots, color, grams, step):
    """Returns the pot to scoop from, the scoop's weight, and what to add."""
    ideal = scaled_to(color, grams)

    def can_give(pot, amount):
        scooped = scaled_to(pot, amount)
        return amount <= weight(pot) and all(scooped[paint] <= ideal[paint] for paint in scooped)

    scoops = [
        (steps * step, weight(pot), -id)
        for id, pot in pots.items() if pot and pot.keys() <= color.keys()
        for steps in range(1, grams // step + 1) if can_give(pot, steps * step)
    ]
    amount, _, minus_id = max(scoops, default=(0, 0, 0))
    scooped = scaled_to(pots.get(-minus_id, {}), amount)
    lacking = {paint: ideal[paint] - scooped.get(paint, 0) for paint in color}
    add = {paint: lacking[paint] // step * step for paint in sorted(color)}
    by_loss = sorted(color, key=lambda paint: (add[paint] - lacking[paint], paint))
    for paint in by_loss[:(grams - amount - weight(add)) // step]:
        add[paint] += step
    return -minus_id, amount, {paint: added for paint, added in add.items() if added}


def check_batch(pots, passage, color):
    """Checks a batch's plan, and then notes it in an empty pot and undoes it."""
    step = Fraction(batch_rng.choice([1, 100, 500, 3000]), 1000)
    grams = step * batch_rng.randint(1, 40)
    plan = get(f"/passages/{passage}/batch?grams={float(grams)}&step={float(step)}")
    source, amount, add = planned_batch(pots, color, grams, step)
    scoop = plan["scoop"]
    assert ((scoop["pot_id"], scoop["grams"]) if scoop else (0, 0)) == (source, amount)
    assert [(item["paint_id"], item["grams"]) for item in plan["add"]] == list(add.items())

    made = poured(scaled_to(pots.get(source, {}), amount), add)
    assert weight(made) == grams and shares_in(plan) == color
    assert all(abs(made.get(paint, 0) - share * grams) < step for paint, share in color.items())
    off_by = max(abs(share - shares(made).get(paint, 0)) for paint, share in color.items())
    assert plan["off_by"]["share"] == str(off_by)
    assert [item["paint_id"] for item in plan["missing"]] == sorted(color.keys() - made.keys())

    noted = post(f"/pots/{cup}/batches", scoop=scoop, add=plan["add"])
    mixed = get(f"/pots/{cup}")
    assert mixed["grams"] == grams and mixed["shares"] == plan["makes"]
    assert shares_in(mixed) == shares(made)
    assert call("DELETE", f"/entries/{batch_rng.choice(noted['entry_ids'])}")[0] == 204
    return ["a scoop" if scoop else "no scoop", "missing" if plan["missing"] else "none missing"]


def put_back(pots, passage, color):
    """Puts back some of what's left of a passage's coat, and returns its pot and the time."""
    coat, id, left = unused[passage]
    grams = Fraction(return_rng.randint(1, int(left * 1000)), 1000)
    assert call("POST", f"/entries/{coat}/returns", {"grams": left + Fraction(1, 1000)})[0] == 409
    entry = post(f"/entries/{coat}/returns", grams=grams)
    pots[id] = poured(pots[id], scaled_to(color, grams))
    assert replay_ancestry(entry["pot_mixture_id"]) == shares(pots[id])
    unused[passage] = coat, id, left - grams
    return id, entry["at"]


def replay_ancestry(mixture):
    """Works a color out again from nothing but its ancestry."""
    colors = {None: {}}
    for step in reversed(get_all(f"/mixtures/{mixture}/ancestry")):
        added = {step["paint_id"]: Fraction(1)} if "paint_id" in step else colors[step["taken_mixture_id"]]
        base = scaled_to(colors[step.get("base_mixture_id")], step["base_grams"])
        colors[step["mixture_id"]] = shares(poured(base, scaled_to(added, step["grams"])))
    return colors[mixture]


with running():
    paints = [post("/paints", name=f"paint {n}")["id"] for n in range(6)]
    pots = {post("/pots", name=f"pot {n}")["id"]: {} for n in range(7)}
    cup = post("/pots", name="cup")["id"]
    canvas = post("/canvases", name="Harbor")["id"]
    passages, past, outcomes = {}, {}, Counter()

    # By passage, its coat, that coat's pot, and how much of its paint hasn't come back.
    unused = {}

    for step in range(900):
        id, other = rng.sample(sorted(pots), 2)
        pot, before = pots[id], dict(pots)
        kind = rng.choice(["squeeze", "squeeze", "scoop", "scoop", "weigh", "coat"]) if pot else "squeeze"
        if kind == "squeeze":
            paint, grams = rng.choice(paints), Fraction(rng.randint(1, 50_000), 1000)
            entry = post(f"/pots/{id}/squeezes", paint_id=paint, grams=float(grams))
            pots[id] = poured(pot, {paint: grams})
        else:
            grams = some_of(weight(pot))
            pots[id] = scaled_to(pot, weight(pot) - grams)
            if kind == "scoop":
                entry = post(f"/pots/{other}/scoops", from_pot_id=id, grams=float(grams))
                pots[other] = poured(pots[other], scaled_to(pot, grams))
            elif kind == "weigh":
                entry = post(f"/pots/{id}/weighings", grams=float(weight(pots[id])))
            else:
                passage = post(f"/canvases/{canvas}/passages", name=f"passage {step}")["id"]
                entry = post(f"/passages/{passage}/coats", pot_id=id, grams=float(grams))
                passages[passage] = shares(pot)
                unused[passage] = entry["id"], id, grams

        if kind != "coat" and rng.random() < 0.1:
            assert call("DELETE", f"/entries/{entry['id']}")[0] == 204
            pots = before
        else:
            past[id, entry["at"]] = pots[id]

        recent = [passage for passage, (_, _, left) in unused.items() if left][-4:]
        if recent and step % 10 == 0:
            passage = return_rng.choice(recent)
            id, at = put_back(pots, passage, passages[passage])
            past[id, at] = pots[id]

        if passages and step % 3 == 0:
            passage = rng.choice(sorted(passages))
            outcomes[check_retouch(pots, passage, passages[passage], rng.choice([0, 0, 60]))] += 1
            outcomes.update(check_batch(pots, passage, passages[passage]))

assert len(outcomes) == 6 and min(outcomes.values()) > 10, outcomes

# The server was killed, and all of the past is still as it was.
with running():
    for (id, at), pot in past.items():
        reply = get(f"/pots/{id}?at={at}")
        assert reply["grams"] == weight(pot) and shares_in(reply) == shares(pot)
        assert all(share["share"] == str(Fraction(share["share"])) for share in reply["shares"])

    for passage, color in passages.items():
        [coat] = get_all(f"/passages/{passage}/coats")
        assert shares_in(get(f"/mixtures/{coat['taken_mixture_id']}")) == color
        assert replay_ancestry(coat["taken_mixture_id"]) == color
