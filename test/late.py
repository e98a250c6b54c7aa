#!/usr/bin/env python3
"""Notes entries, batches and returns late, at tied times and with bad weights, and undoes them in any order.

The model is just the list of entries, which it plays again from the start for each question. The
server has to accept each request that the model does, and refuse the others for the same reason.
"""
import random
from collections import Counter, defaultdict, namedtuple
from datetime import date, timedelta
from fractions import Fraction

from plain import poured, scaled_to, shares, weight
from service import call, get, get_all, post, running, shares_in

# `other` is a squeeze's paint, a scoop's source, a coat's passage or a return's coat.
Entry = namedtuple("Entry", "day id kind pot other grams")
STEPS = 1400
rng = random.Random(1)


def time_of(day):
    return f"{date(2020, 1, 1) + timedelta(days=day)}T00:00:00Z"


def pots_of(entry):
    return {entry.pot, entry.other} if entry.kind == "scoop" else {entry.pot}


def replay(entries, until=STEPS):
    """Returns the pots at the end of a day, and the color that each scoop and coat took."""
    pots, taken = defaultdict(dict), {}
    for day, id, kind, pot, other, grams in sorted(entries):
        if day > until:
            break
        if kind == "squeeze":
            pots[pot] = poured(pots[pot], {other: grams})
        elif kind == "weighing":
            pots[pot] = scaled_to(pots[pot], grams)
        elif kind == "return":
            pots[pot] = poured(pots[pot], scaled_to(taken[other], grams))
        else:
            source = other if kind == "scoop" else pot
            held = pots[source]
            taken[id] = shares(held)
            pots[source] = scaled_to(held, weight(held) - (grams or 0))
            if kind == "scoop":
                pots[pot] = poured(pots[pot], scaled_to(held, grams))
    return pots, taken


def squeezes_behind(entries):
    """Returns the ids of the squeezes that any of each pot's paint came from."""
    weights, behind, taken = Counter(), defaultdict(set), {}
    for _, id, kind, pot, other, grams in sorted(entries):
        if kind == "weighing":
            weights[pot] = grams
        if kind in ("scoop", "coat"):
            source = other if kind == "scoop" else pot
            taken[id] = set(behind[source])
            weights[source] -= grams or 0
        if kind in ("squeeze", "scoop", "return"):
            behind[pot] |= {id} if kind == "squeeze" else taken[id if kind == "scoop" else other]
            weights[pot] += grams
        behind = defaultdict(set, {pot: ids for pot, ids in behind.items() if weights[pot]})
    return behind


def is_blocked(entry, entries):
    later = [other for other in entries if other[:2] > entry[:2] and pots_of(other) & pots_of(entry)]
    return entry.grams is not None and bool(later)


def batch_of(entry, entries):
    """Returns the entries that are undone together with this one."""
    return [other for other in entries if other.id in batches.get(entry.id, [entry.id])]


def listed_with(entry):
    """Returns the ids that the pots' lists show in one batch with this entry, or else just its own."""
    listed = {item["id"]: item.get("batch_id") for pot in pots for item in get_all(f"/pots/{pot}/entries")}
    return {id for id, batch in listed.items() if id == entry.id or (batch and batch == listed[entry.id])}


def refusals(entry, entries):
    """Returns each reason there is to refuse a new entry."""
    is_late = is_blocked(entry, entries)
    pots, _ = replay(entries, STEPS if is_late else entry.day)
    held = weight(pots[entry.other if entry.kind == "scoop" else entry.pot])
    reasons = {
        "out_of_order": is_late,
        "unexplained_gain": entry.kind == "weighing" and entry.grams > held,
        "not_enough_paint": entry.kind in ("scoop", "coat") and (not held or (entry.grams or 0) > held),
    }
    return {reason for reason, applies in reasons.items() if applies}


def send(entry):
    path, body = {
        "squeeze": (f"/pots/{entry.pot}/squeezes", {"paint_id": entry.other}),
        "scoop": (f"/pots/{entry.pot}/scoops", {"from_pot_id": entry.other}),
        "weighing": (f"/pots/{entry.pot}/weighings", {}),
        "coat": (f"/passages/{entry.other}/coats", {"pot_id": entry.pot}),
    }[entry.kind]
    grams = None if entry.grams is None else int(entry.grams)
    return call("POST", path, {**body, "grams": grams, "at": time_of(entry.day)})


def draw_entry(today):
    day = today - rng.choice([0, 0, 0, 1, 2, 5])
    (pot, source), grams = rng.sample(pots, 2), Fraction(rng.randint(1, 6))
    kind, other, grams = rng.choice([
        ("squeeze", rng.choice(paints), grams),
        ("squeeze", rng.choice(paints), grams),
        ("scoop", source, grams),
        ("weighing", None, grams - 1),
        ("weighing", None, Fraction(0)),
        ("coat", rng.choice(passages), grams),
        ("coat", rng.choice(passages), None),
    ])
    return Entry(day, float("inf"), kind, pot, other, grams)


def try_batch(today, entries):
    """Sends a batch, adds its entries if it's fair, and returns the outcome."""
    held, _ = replay(entries)
    pot = rng.choice([pot for pot in pots if not held[pot]] or pots)
    source = rng.choice([other for other in pots if other != pot])
    day = today - rng.choice([0, 0, 0, 1, 5])
    new = [
        Entry(day, float("inf"), "squeeze", pot, paint, Fraction(rng.randint(1, 3)))
        for paint in rng.sample(paints, rng.randint(0, 2))
    ]
    body = {"add": [{"paint_id": entry.other, "grams": entry.grams} for entry in new], "at": time_of(day)}
    reasons = {"pot_not_empty"} if held[pot] else set()

    if not new or rng.random() < 0.7:
        # It names what the source's last addition made, or sometimes the one before.
        made = [mixtures[e.id] for e in sorted(entries) if e.pot == source and e.id in mixtures] or [0]
        named = rng.choice(made[-2:] + made[-1:] * 2)
        new.insert(0, Entry(day, float("inf"), "scoop", pot, source, Fraction(rng.randint(1, 6))))
        body["scoop"] = {"pot_id": source, "mixture_id": named, "grams": new[0].grams}
        if not held[source] or named != made[-1]:
            reasons.add("pot_changed")

    reasons = reasons.union(*(refusals(entry, entries) for entry in new))
    status, reply = call("POST", f"/pots/{pot}/batches", body)
    if reasons:
        assert status == 409 and reply["code"] in reasons, (body, status, reply)
        return f"batch {reply['code']}"

    assert status == 201 and len(reply["entry_ids"]) == len(new), (body, status, reply)
    entries += [entry._replace(id=id) for entry, id in zip(new, reply["entry_ids"])]
    batches.update({id: reply["entry_ids"] for id in reply["entry_ids"]})
    mixtures[reply["id"]] = reply["pot_mixture_id"]
    return "batch"


def try_return(today, entries):
    """Sends a return, adds it if it's fair, and returns the outcome."""
    held, _ = replay(entries)
    coats = [entry for entry in entries if entry.kind == "coat"]
    weighed = [coat for coat in coats if coat.grams]
    emptied = [coat for coat in weighed if not held[coat.pot]]
    coat = rng.choice(rng.choice([entries, coats, weighed, emptied, weighed[-3:], weighed[-1:]]) or entries)
    day = today - rng.choice([0, 0, 0, 1, 5])
    entry = Entry(day, float("inf"), "return", coat.pot, coat.id, Fraction(rng.randint(1, 2)))
    back = sum(other.grams for other in entries + [entry] if other.kind == "return" and other.other == coat.id)
    reasons = {
        "not_a_coat": coat.kind != "coat",
        "not_weighed": coat.grams is None,
        "not_enough_paint": back > (coat.grams or 0),
        "out_of_order": is_blocked(entry, entries),
    }
    first = next((reason for reason, applies in reasons.items() if applies), None)

    before = get(f"/pots/{coat.pot}")["mixture_id"]
    status, reply = call("POST", f"/entries/{coat.id}/returns", {"grams": entry.grams, "at": time_of(day)})
    if first:
        assert (status, reply["code"]) == (409, first), (entry, status, reply)
        return f"return {first}"

    assert status == 201, (entry, status, reply)
    entries.append(entry._replace(id=reply["id"]))
    mixtures[reply["id"]] = reply["pot_mixture_id"]
    ancestry = get_all(f"/mixtures/{reply['pot_mixture_id']}/ancestry")
    listed = {item["id"] for item in ancestry if item["kind"] == "squeeze"}
    assert listed == squeezes_behind(entries)[coat.pot], "an ancestry has all that its paint came from"

    coats_listed = get_all(f"/passages/{coat.other}/coats")
    [painted_with] = [item["taken_mixture_id"] for item in coats_listed if item["id"] == coat.id]
    if before in (None, painted_with):
        assert reply["pot_mixture_id"] == painted_with, (entry, reply)
        return f"return to {'its mixture' if before else 'an empty pot'}"
    assert ancestry[0]["id"] == reply["id"], (entry, reply)
    return "return to another mixture"


def check_pots(entries, day):
    expected, _ = replay(entries, day)
    for pot in pots:
        reply = get(f"/pots/{pot}?at={time_of(day)}")
        assert (reply["grams"], shares_in(reply)) == (weight(expected[pot]), shares(expected[pot]))


with running():
    paints = [post("/paints", name=f"paint {n}")["id"] for n in range(3)]
    pots = [post("/pots", name=f"pot {n}")["id"] for n in range(3)]
    canvas = post("/canvases", name="Harbor")["id"]
    passages = [post(f"/canvases/{canvas}/passages", name=f"passage {n}")["id"] for n in range(8)]
    entries, first_colors, outcomes = [], {}, Counter()

    # By an entry's id, the ids in its batch, and the mixture that it made or kept.
    batches, mixtures = {}, {}

    for step in range(STEPS):
        today = step // 6
        if entries and rng.random() < 0.2:
            entry = rng.choice(entries[-6:])
            undone = batch_of(entry, entries)
            assert listed_with(entry) == {other.id for other in undone}, "an undo takes what the lists show"
            others = [other for other in entries if other not in undone]
            status, reply = call("DELETE", f"/entries/{entry.id}")
            assert status == (409 if any(is_blocked(e, others) for e in undone) else 204), (entry, status, reply)
            if status == 204:
                entries = others
            outcomes[f"undo {'batch ' if len(undone) > 1 else ''}{status}"] += 1
        elif entries and rng.random() < 0.22:
            outcomes[try_return(today, entries)] += 1
        elif rng.random() < (0.1 if all(map(replay(entries)[0].get, pots)) else 0.6):
            outcomes[try_batch(today, entries)] += 1
        else:
            entry = draw_entry(today)
            reasons, (status, reply) = refusals(entry, entries), send(entry)
            if reasons:
                assert status == 409 and reply["code"] in reasons, (entry, status, reply)
                outcomes[reply["code"]] += 1
            else:
                assert status == 201, (entry, status, reply)
                is_early = any(other.day > entry.day and entry.pot in pots_of(other) for other in entries)
                outcomes["early coat" if is_early else entry.kind] += 1
                entries.append(entry._replace(id=reply["id"]))
                if entry.kind in ("squeeze", "scoop"):
                    mixtures[reply["id"]] = reply["pot_mixture_id"]

        # Whatever the rules let in or out, it hasn't changed what any scoop or coat took.
        for id, color in replay(entries)[1].items():
            assert first_colors.setdefault(id, color) == color
        check_pots(entries, today - rng.choice([0, 0, 1, 2, 5]))

    assert len(outcomes) == 24 and min(outcomes.values()) > 10, outcomes

    for pot in pots:
        listed = get_all(f"/pots/{pot}/entries")
        expected = [entry.id for entry in sorted(entries, reverse=True) if pot in pots_of(entry)]
        assert [item["id"] for item in listed] == expected
        for item in listed:
            assert ("batch_id" in item) == (item["id"] in batches), item
            if item["kind"] in ("scoop", "coat"):
                assert shares_in(get(f"/mixtures/{item['taken_mixture_id']}")) == first_colors[item["id"]]

    for passage in passages:
        last = max(entry for entry in entries if entry.kind == "coat" and entry.other == passage)
        assert shares_in(get(f"/passages/{passage}/retouch")) == first_colors[last.id]
