#!/usr/bin/env python3
"""Checks that on a day with too little time, the program fits about as many photos as any plan by hand.

To try more days than usual: PROGRAM=tmp/main test/short_days.py COUNT
"""
import collections
import itertools
import random
import re
import sys

sys.dont_write_bytecode = True
import program
from weddings import START, clock

POSE, STEP = 60, 3
ALLOWED_LOSS = 2


def make(seed):
    """Returns a day of two to four outfits and up to 120 photos, most of them with a household.

    Up to two guests arrive late, and each is in some of one outfit's photos. Times are in minutes.
    """
    rng = random.Random(seed)
    changes = [0] + [5 * rng.randint(2, 8) for _ in range(rng.randint(1, 3))]
    photos = []
    for outfit in range(len(changes)):
        for _ in range(rng.randint(5, 120 // len(changes))):
            household = {f"Guest {len(photos)}.{n}" for n in range(rng.randint(2, 8) * (rng.random() < 0.9))}
            photos.append((outfit if rng.random() < 0.9 else None, {"Bride", "Groom"} | household))

    length = int((sum(changes) + 1.5 * len(photos)) * rng.uniform(0.5, 0.9))
    arrivals = {f"Late {n}": rng.randint(length // 4, length * 3 // 4) for n in range(rng.randint(0, 2))}
    for name in arrivals:
        theirs = rng.randrange(len(changes) - 1)
        for outfit, people in photos:
            if outfit == theirs and rng.random() < 0.3:
                people.add(name)

    if rng.random() < 0.5:
        rng.shuffle(photos)
    return {"length": length, "changes": changes, "arrivals": arrivals, "photos": photos}


def text(day):
    lines = [f"start {clock(START)}", f"end {clock(START + day['length'])}", f"pose {POSE}s", f"step {STEP}s"]
    lines += [f"outfit O{n}" + (f"; change {change}m" if n else "") for n, change in enumerate(day["changes"])]
    for name in sorted(set().union(*(people for _, people in day["photos"]))):
        late = f"; arrives {clock(START + day['arrivals'][name])}" if name in day["arrivals"] else ""
        lines.append(f"guest {name}{late}")
    for n, (outfit, people) in enumerate(day["photos"]):
        asked = "" if outfit is None else f"; outfit O{outfit}"
        lines.append(f"photo P{n}; with {', '.join(sorted(people))}{asked}")
    return "\n".join(lines) + "\n"


def count_taken(day, order):
    """Follows an order, and passes over what doesn't fit. The stage is cleared for any wait."""
    count, now, worn, stage = 0, 0, 0, set()
    for outfit, ready, _, people in order:
        staying = stage & people if outfit == worn and ready <= now else set()
        cleared = now + STEP * len(stage - staying) + (60 * day["changes"][outfit] if outfit != worn else 0)
        taken = max(cleared, ready) + STEP * len(people - staying) + POSE
        if taken <= 60 * day["length"]:
            count, now, worn, stage = count + 1, taken, outfit, people
    return count


def subsets(items):
    return [chosen for size in range(len(items) + 1) for chosen in itertools.combinations(items, size)]


def most_by_hand(day):
    """Tries every choice of which outfits to wear, which late guests to wait for, and how large a group to allow."""
    most, sizes = 0, {len(people) for _, people in day["photos"]}
    for worn, missed in itertools.product(subsets(range(len(day["changes"])))[1:], subsets(day["arrivals"])):
        order = []
        for outfit, people in day["photos"]:
            if outfit in (None, *worn) and people.isdisjoint(missed):
                ready = 60 * max(day["arrivals"].get(name, 0) for name in people)
                order.append((worn[-1] if outfit is None else outfit, ready, len(people), people))
        order.sort(key=lambda photo: photo[:3])
        for largest in sizes:
            most = max(most, count_taken(day, [photo for photo in order if photo[2] <= largest]))
    return most


losses = {}
for seed in range(int(sys.argv[1]) if len(sys.argv) > 1 else 70):
    day = make(seed)
    sheet = program.sheet_for(text(day))
    losses[seed] = most_by_hand(day) - int(re.match(r"Photos scheduled: (\d+)", sheet)[1])

print("(photos lost, days):", sorted(collections.Counter(losses.values()).items()))
too_many = {seed: loss for seed, loss in losses.items() if loss > ALLOWED_LOSS}
assert not too_many, f"photos lost, by seed: {too_many}"
