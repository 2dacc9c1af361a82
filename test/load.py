"""Makes up the large weddings that the program is tuned on. To write some: python3 load.py FOLDER [COUNT]"""
import random
import sys

from weddings import OUTFITS, START, clock

KINDS = ["roomy", "awkward", "short"]  # every photo fits, a few can't, and the end cuts one in seven


def make(guest_count, photo_count, kind, seed):
    """Returns the text of a wedding of households, associations and sides of the family."""
    rng = random.Random(seed)
    households = [f"Household {n}" for n in range(guest_count // 12)]
    associations = [f"Association {n}" for n in range(guest_count // 40)]
    sides = [f"Side {n}" for n in range(guest_count // 150)]
    side_of = dict(zip(households, sides * 5))
    members = {name: set() for name in households + associations + sides + ["Children", "elders"]}
    guests = {}
    for n in range(guest_count - 2):
        name = f"{rng.choice(['Ada', 'Tunde', 'Ngozi', 'Bísí', 'Emeka'])} {rng.choice(['Okafor', 'Bello'])} {n}"
        home = rng.choice(households)
        circles = [home] + rng.sample(associations, rng.randrange(3))
        circles += [side_of[home]] if home in side_of else []
        is_elder = rng.random() < 1 / 8
        circles += ["Children"] if not is_elder and rng.random() < 0.15 else []
        guests[name] = ["elder"] * is_elder + [f"in {', '.join(circles)}"]
        for circle in circles + ["elders"] * is_elder:
            members[circle].add(name)

    photos, seconds = [], 2 * 15 * 60
    for n in range(photo_count):
        circle = rng.choice(rng.choices([households, associations, sides], [55, 33, 12])[0])
        couple = rng.choices(["Bride, Groom, ", "Bride, ", "Groom, ", ""], [90, 4, 4, 2])[0]
        clauses, people = [f"with {couple}{circle}"], members[circle]
        if rng.random() < 2 / 5:
            excluded = rng.choice(["elders", "Children", rng.choice(sorted(people) or ["Children"])])
            clauses.append(f"without {excluded}")
            people = people - members.get(excluded, {excluded})
        if rng.random() < 3 / 5:
            clauses.append(f"outfit {rng.choice(OUTFITS)}")
        photos.append("; ".join([f"photo Photo {n}"] + clauses))
        seconds += 60 + 5.4 * len(people)

    minutes = int(seconds / 60)
    last_arrival, first_leaving = (0.35, 0.5) if kind == "awkward" else (0.15, 0.8)
    for clauses in guests.values():
        if rng.random() < 1 / 40:
            clauses.append(f"arrives {clock(START + int(minutes * rng.uniform(0, last_arrival)))}")
        elif rng.random() < 1 / 40:
            clauses.append(f"leaves {clock(START + int(minutes * rng.uniform(first_leaving, 1.3)))}")

    lines = [f"start {clock(START)}", f"end {clock(START + int(minutes * 0.67)) if kind == 'short' else '48:00'}"]
    lines += [f"outfit {name}" + ("; change 15m" if n else "") for n, name in enumerate(OUTFITS)]
    if seed % 2:
        lines[-1] += f"; from {clock(START + minutes // 2)}"
    lines += [f"circle {name}" for name in members if name != "elders"] + ["guest Bride", "guest Groom"]
    lines += ["; ".join([f"guest {name}"] + clauses) for name, clauses in guests.items()]
    return "\n".join(lines + photos) + "\n"


def nth(n):
    guest_count, photo_count = [(600, 100), (1200, 150), (2000, 200), (1600, 120)][n % 4]
    return make(guest_count, photo_count, KINDS[n % 3], n)


if __name__ == "__main__":
    for n in range(int(sys.argv[2]) if len(sys.argv) > 2 else 12):
        with open(f"{sys.argv[1]}/{n:02}.txt", "w", encoding="utf-8") as file:
            file.write(nth(n))
