#!/usr/bin/env python3
"""Runs the built program on made-up weddings, and acts out each printed sheet to check the rules."""
import os
import re
import subprocess
import sys

sys.dont_write_bytecode = True
import weddings


def run(wedding, *options):
    command = [os.environ["PROGRAM"], *options]
    text = weddings.text(wedding)
    return subprocess.run(command, input=text, stdout=subprocess.PIPE, text=True, check=True).stdout


def minutes(clock):
    return int(clock[:2]) * 60 + int(clock[3:])


def requested_people(wedding):
    elders = {name for name, guest in wedding["guests"].items() if guest["elder"]}
    circles = {**wedding["circles"], "elders": elders}

    def members(names):
        return set().union(*(circles.get(name, {name}) for name in names))

    return {title: members(p["with"]) - members(p["without"]) for title, p in wedding["photos"].items()}


def follow(wedding, sheet):
    """Returns how many photos were taken."""
    people = requested_people(wedding)
    stage, gone, taken, last_photo = set(), set(), [], {}
    outfit, now = 0, weddings.START

    def called(names):
        names = names.split(", ")
        for name in names:
            guest = wedding["guests"][name]
            assert guest.get("arrives", 0) <= now <= guest.get("leaves", 48 * 60), (name, now)
            assert name not in gone, name
        assert len(set(names)) == len(names)
        return set(names)

    calls = sheet.partition("CALL SHEET\n")[2].partition("RELEASE TIMES\n")[0]
    for line in re.sub(r",\n +", ", ", calls).splitlines():
        if time := re.match(r"  (\d\d:\d\d)  ", line):
            assert minutes(time[1]) >= now, line
            now = minutes(time[1])
        if found := re.fullmatch(r"== Outfit: (.*) ==", line):
            assert not stage and weddings.OUTFITS.index(found[1]) >= outfit, line
            outfit = weddings.OUTFITS.index(found[1])
        elif found := re.fullmatch(r"\d+\. (.*)", line):
            title = found[1]
        elif found := re.search(r"Step in: (.*)", line):
            assert not stage & called(found[1]), line
            stage |= called(found[1])
        elif "Take the photo" in line:
            assert stage == people[title], title
            assert wedding["photos"][title]["outfit"] in (None, weddings.OUTFITS[outfit]), title
            taken.append(title)
            last_photo.update({name: (now, len(taken)) for name in called(", ".join(stage))})
        elif found := re.search(r"Step out, (stay close|free to go): (.*)", line):
            leaving = called(found[2])
            assert leaving <= stage, line
            stage -= leaving
            gone |= leaving if found[1] == "free to go" else set()
        else:
            assert line == "", line
    assert not stage and gone == set(last_photo)

    unscheduled = re.findall(r"^- (.*)\n  \w", sheet, re.M)
    assert sorted(taken + unscheduled) == sorted(wedding["photos"])

    releases = re.findall(r"^  (\S+)  (.*?)(?: \(elder\))?, (.*)$", sheet.partition("RELEASE TIMES\n")[2], re.M)
    assert [name for _, name, _ in releases] == list(wedding["guests"])
    for clock, name, note in releases:
        if name in last_photo:
            time, number = last_photo[name]
            assert note == f"after photo {number}" and time <= minutes(clock) <= time + 1, name
            assert minutes(clock) <= wedding["guests"][name].get("leaves", 48 * 60), name
        else:
            assert (clock, note) == ("--:--", "in no scheduled photo"), name
    return len(taken)


def figure(label, sheet):
    return int(re.search(label + r": (\d+)", sheet)[1])


for seed in range(60):
    small = weddings.make(10 + seed, 1 + seed % 20, seed)
    follow(small, run(small, "--effort", "1"))

# The size that the spec speaks of. The search has to beat its own first drafts, and repeat itself.
large = weddings.make(1000, 100)
draft, sheet = run(large, "--effort", "0"), run(large)
follow(large, draft)
assert follow(large, sheet) == 100
assert figure("Steps in or out", sheet) < 0.9 * figure("Steps in or out", draft)
assert figure("elders", sheet) < 0.9 * figure("elders", draft)
assert figure("elders", sheet) < figure("other guests", sheet)
assert run(large) == sheet

huge = weddings.make(10_000, 1000)
assert follow(huge, run(huge, "--effort", "1")) > 950
