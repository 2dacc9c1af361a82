#!/usr/bin/env python3
"""Runs the built program on made-up weddings, and acts out each printed sheet to check the rules."""
import re
import sys

sys.dont_write_bytecode = True
import program
import weddings


def run(wedding, *options):
    return program.sheet_for(weddings.text(wedding), *options)


def minutes(clock):
    return int(clock[:2]) * 60 + int(clock[3:])


def requested_people(wedding):
    """Returns, for each photo, the people that each name after `with` brings to it."""
    elders = {name for name, guest in wedding["guests"].items() if guest["elder"]}
    circles = {**wedding["circles"], "elders": elders}

    def members(names):
        return set().union(*(circles.get(name, {name}) for name in names))

    return {
        title: {name: members([name]) - members(photo["without"]) for name in photo["with"]}
        for title, photo in wedding["photos"].items()
    }


def reason_on_the_day(photo, groups, absent, worn):
    lost = [name for name, group in groups.items() if group and group <= absent]
    if lost:
        return f"It needs {lost[0]} (absent)."
    if any(groups.values()) and photo["outfit"] in weddings.OUTFITS[:worn]:
        return f"The couple have moved on from {photo['outfit']}."
    return None


def follow(wedding, sheet):
    """Returns how many photos were taken."""
    groups = requested_people(wedding)
    people = {title: set().union(*its.values()) for title, its in groups.items()}
    stage, gone, taken, last_photo = set(), set(), [], {}
    absent, taken_before = set(wedding.get("absent", [])), wedding.get("taken", [])
    worn = weddings.OUTFITS.index(wedding.get("wearing", weddings.OUTFITS[0]))
    outfit, now = worn, wedding.get("now", weddings.START)
    places = {name: place for place, name in enumerate(wedding["guests"])}

    heading = f"Now {weddings.clock(now)}. Photos already taken: {len(taken_before)}\n" if "now" in wedding else ""
    assert sheet.startswith(heading + "Photos scheduled: ")
    sheet, _, listed = sheet.partition("\nALREADY TAKEN\n\n")
    assert listed == "".join(f"- {title}\n" for title in wedding["photos"] if title in taken_before)

    def called(names):
        names = names.split(", ")
        for name in names:
            guest = wedding["guests"][name]
            assert guest.get("arrives", 0) <= now <= guest.get("leaves", 48 * 60), (name, now)
            assert name not in gone and name not in absent, name
        assert len(set(names)) == len(names)
        return set(names)

    calls = sheet.partition("CALL SHEET\n")[2].partition("RELEASE TIMES\n")[0]
    for line in re.sub(r",\n +", ", ", calls).splitlines():
        if time := re.match(r"  (\d\d:\d\d)  ", line):
            assert minutes(time[1]) >= now, line
            now = minutes(time[1])
        if found := re.fullmatch(r"== Outfit: (.*) ==", line):
            assert not stage and weddings.OUTFITS.index(found[1]) >= outfit, line
            outfit = weddings.OUTFITS.index(found[1])
        elif found := re.fullmatch(r"(\d+)\. (.*)", line):
            number, title, missing = int(found[1]), found[2], []
            assert number == len(taken_before) + len(taken) + 1, line
        elif found := re.fullmatch(r" {9}Absent: (.*)", line):
            missing = found[1].split(", ")
        elif found := re.search(r"Step in: (.*)", line):
            assert not stage & called(found[1]), line
            stage |= called(found[1])
        elif "Take the photo" in line:
            assert stage == people[title] - absent, title
            assert missing == sorted(people[title] & absent, key=places.get), title
            assert wedding["photos"][title]["outfit"] in (None, weddings.OUTFITS[outfit]), title
            taken.append(title)
            last_photo.update({name: (now, number) for name in called(", ".join(stage))})
        elif found := re.search(r"Step out, (stay close|free to go): (.*)", line):
            leaving = called(found[2])
            assert leaving <= stage, line
            stage -= leaving
            gone |= leaving if found[1] == "free to go" else set()
        else:
            assert line == "", line
    assert not stage and gone == set(last_photo)

    unscheduled = re.findall(r"^- (.*)\n((?:  \w.*\n)+)", sheet, re.M)
    assert sorted(taken + [title for title, _ in unscheduled] + taken_before) == sorted(wedding["photos"])
    assert re.search(rf"scheduled: {len(taken)} of {len(taken) + len(unscheduled)}\b", sheet)
    for title, reason in unscheduled + [(title, None) for title in taken]:
        if expected := reason_on_the_day(wedding["photos"][title], groups[title], absent, worn):
            assert reason == f"  {expected}\n", title
        elif reason:
            assert reason.startswith("  It can't be called before" if people[title] else "  Nobody is in it"), title

    photographed = set().union(*(people[title] for title in taken_before))
    releases = re.findall(r"^  (\S+)  (.*?)(?: \(elder\))?, (.*)$", sheet.partition("RELEASE TIMES\n")[2], re.M)
    assert [name for _, name, _ in releases] == list(wedding["guests"])
    for clock, name, note in releases:
        if name in last_photo:
            time, number = last_photo[name]
            assert note == f"after photo {number}" and time <= minutes(clock) <= time + 1, name
            assert minutes(clock) <= wedding["guests"][name].get("leaves", 48 * 60), name
        else:
            why = "absent" if name in absent else "no more photos" if name in photographed else "in no scheduled photo"
            assert (clock, note) == ("--:--", why), name
    return len(taken)


def check_notice(wedding, sheet, notice):
    """Runs the wedding again with a notice in minutes, and checks what that adds to its sheet."""
    before, _, rest = run({**wedding, "notice": notice}, "--effort", "1").partition("\nSTAND-BY CALLS\n\n")
    section, gap, after = rest.partition("\n\n")
    assert before + gap[:1] + after == sheet and bool(section) == ("CALL SHEET" in sheet)

    places = {name: place for place, name in enumerate(wedding["guests"])}
    heard, lines = {}, []
    for line in re.sub(r",\n +", ", ", section).splitlines():
        clock, number, names = re.fullmatch(r"  (\d\d:\d\d)  For photo (\d+): (.*)", line).groups()
        lines.append((minutes(clock), int(number)))
        assert names.split(", ") == sorted(names.split(", "), key=places.get), line
        for name in names.split(", "):
            assert (name, int(number)) not in heard, line
            heard[name, int(number)] = minutes(clock)
    assert lines == sorted(set(lines))

    last_taken = {}
    for line in re.sub(r",\n +", ", ", sheet).splitlines():
        if found := re.match(r"(\d+)\. ", line):
            number = int(found[1])
        elif found := re.fullmatch(r"  (\S+)  Step in: (.*)", line):
            for name in found[2].split(", "):
                arrives = wedding["guests"][name].get("arrives", 0)
                due = max(minutes(found[1]) - notice, wedding.get("now", weddings.START), arrives)
                # Within one minute, the sheet doesn't show which came first. src/stand_by.tests has seconds.
                if (name, number) in heard:
                    assert heard.pop((name, number)) == due >= last_taken.get(name, -1), (name, number)
                else:
                    assert last_taken.get(name, -1) >= due, (name, number)
        elif found := re.match(r"  (\S+)  Take the photo", line):
            taken = minutes(found[1])
        elif found := re.fullmatch(r" +Step out, stay close: (.*)", line):
            last_taken.update(dict.fromkeys(found[1].split(", "), taken))
    assert not heard


def follow_with_notice(wedding, notice):
    """Returns how many photos were taken."""
    sheet = run(wedding, "--effort", "1")
    check_notice(wedding, sheet, notice)
    return follow(wedding, sheet)


def figure(label, sheet):
    return int(re.search(label + r": (\d+)", sheet)[1])


for seed in range(60):
    small = weddings.make(10 + seed, 1 + seed % 20, seed)
    follow_with_notice(small, seed % 13)
    follow_with_notice(weddings.replanned(small, seed), seed % 13)

# The size that the spec speaks of. The search has to beat its own starting orders, and repeat itself.
large = weddings.make(1000, 100)
unsearched, sheet = run(large, "--effort", "0"), run(large)
follow(large, unsearched)
assert follow(large, sheet) == 100
assert figure("Steps in or out", sheet) < 0.9 * figure("Steps in or out", unsearched)
assert figure("elders", sheet) < 0.9 * figure("elders", unsearched)
assert figure("elders", sheet) < figure("other guests", sheet)
assert run(large) == sheet

huge = weddings.make(10_000, 1000)
assert follow_with_notice(huge, 10) > 950
assert follow_with_notice(weddings.replanned(huge), 10) > 200
