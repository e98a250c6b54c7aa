"""The plain models' pots, each of which is the exact grams of each tube paint in it."""
from collections import Counter


def weight(pot):
    return sum(pot.values())


def shares(pot):
    return {paint: grams / weight(pot) for paint, grams in pot.items()}


def scaled_to(pot, grams):
    return {paint: share * grams for paint, share in shares(pot).items() if grams}


def poured(a, b):
    return dict(Counter(a) + Counter(b))
