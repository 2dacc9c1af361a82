"""Makes up weddings of any size. To print one: python3 weddings.py GUESTS PHOTOS [SEED]"""
import random
import sys

START = 13 * 60
OUTFITS = ["Aso-oke", "White gown", "Reception lace"]


def clock(minutes):
    return f"{minutes // 60:02}:{minutes % 60:02}"


def make(guest_count, photo_count, seed=1):
    """Returns a wedding whose circles overlap as families and associations do."""
    rng = random.Random(seed)
    pose, step = (60, 3) if photo_count <= 300 else (5, 0 if photo_count > 2000 else 1)
    minutes = min(3 * photo_count, 1200)
    circle_count = max(2, photo_count * 2 // 3)
    circles = {f"Circle {n}": set() for n in range(circle_count)}
    guests = {name: {"elder": False} for name in ["Bride", "Groom"]}
    for n in range(guest_count - 2):
        guest = guests[f"Guest {n}"] = {"elder": rng.random() < 0.12}
        if rng.random() < 0.03:
            guest["arrives"] = START + rng.randrange(minutes // 2 + 1)
        elif rng.random() < 0.02:
            guest["leaves"] = START + minutes // 2 + rng.randrange(minutes // 2 + 1)
        home = rng.randrange(circle_count)
        circles[f"Circle {home}"].add(f"Guest {n}")
        if rng.random() < 0.4:
            circles[f"Circle {(home + rng.randrange(1, 4)) % circle_count}"].add(f"Guest {n}")

    photos = {}
    for n in range(photo_count):
        first = rng.randrange(circle_count)
        included = [f"Circle {(first + k) % circle_count}" for k in range(rng.choice([1, 1, 2]))]
        photos[f"Photo {n}"] = {
            "with": rng.choice([["Bride", "Groom"]] * 4 + [["Bride"], ["Groom"]]) + included,
            "without": rng.choice([[], [], [], ["elders"], [f"Circle {(first + 2) % circle_count}"]]),
            "outfit": OUTFITS[3 * first // circle_count] if rng.random() < 0.5 else None,
        }
    return {"pose": pose, "step": step, "circles": circles, "guests": guests, "photos": photos}


def replanned(wedding, seed=1):
    """Returns the wedding partway through the day, with some photos taken and some guests absent."""
    rng = random.Random(seed)
    worn = rng.randrange(len(OUTFITS))
    so_far = [title for title, photo in wedding["photos"].items() if photo["outfit"] not in OUTFITS[worn + 1:]]
    share = rng.choice([0.05, 0.3, 0.7])
    return {
        **wedding,
        "now": START + rng.randrange(min(2 * len(wedding["photos"]), 600)),
        "wearing": OUTFITS[worn],
        "taken": rng.sample(so_far, rng.randrange(len(so_far) // 2 + 1)),
        "absent": [name for name in wedding["guests"] if rng.random() < (share if "Guest" in name else 0.05)],
    }


def text(wedding):
    lines = [f"start {clock(START)}", "end 48:00", f"pose {wedding['pose']}s", f"step {wedding['step']}s"]
    lines += [f"outfit {name}" + ("; change 15m" if n else "") for n, name in enumerate(OUTFITS)]
    clauses = {name: [] for name in wedding["guests"]}
    for circle, members in wedding["circles"].items():
        lines.append(f"circle {circle}")
        for name in members:
            clauses[name].append(f"in {circle}")
    for name, guest in wedding["guests"].items():
        clauses[name] += ["elder"] if guest["elder"] else []
        clauses[name] += [f"{key} {clock(guest[key])}" for key in ["arrives", "leaves"] if key in guest]
        lines.append("; ".join([f"guest {name}"] + clauses[name]))
    for title, photo in wedding["photos"].items():
        lists = [f"{key} {', '.join(photo[key])}" for key in ["with", "without"] if photo[key]]
        outfit = [f"outfit {photo['outfit']}"] if photo["outfit"] else []
        lines.append("; ".join([f"photo {title}"] + lists + outfit))
    if "notice" in wedding:
        lines.append(f"notice {wedding['notice']}m")
    if "now" in wedding:
        news = [f"taken {title}" for title in wedding["taken"]] + [f"absent {name}" for name in wedding["absent"]]
        lines = news + [f"now {clock(wedding['now'])}; wearing {wedding['wearing']}"] + lines
    return "\n".join(lines) + "\n"


if __name__ == "__main__":
    print(text(make(*map(int, sys.argv[1:]))), end="")
