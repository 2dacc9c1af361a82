#!/usr/bin/env python3
"""Runs the built program on made-up weddings, and acts out each printed sheet to check the rules."""
import collections
import re
import sys

sys.dont_write_bytecode = True
import program
import weddings

# One photo on the call sheet. Its times are in minutes, and `new_outfit` is the heading above it, if any.
Shot = collections.namedtuple("Shot", "new_outfit number title absent called step_in taken stay_close free_to_go")
SHOT = re.compile(
    r"(?:\n== Outfit: (?P<new_outfit>.+) ==\n)?"
    r"\n(?P<number>\d+)\. (?P<title>.+)\n"
    r"(?: {9}Absent: (?P<absent>.+)\n)?"
    r"(?:  (?P<called>\d\d:\d\d)  Step in: (?P<step_in>.+)\n)?"
    r"  (?P<taken>\d\d:\d\d)  Take the photo, .+\n"
    r"(?: {9}Step out, stay close: (?P<stay_close>.+)\n)?"
    r"(?: {9}Step out, free to go: (?P<free_to_go>.+)\n)?"
)


def run(wedding, *options):
    return program.sheet_for(weddings.text(wedding), *options)


def minutes(clock):
    return int(clock[:2]) * 60 + int(clock[3:])


def requested_people(wedding):
    """Returns, for each photo, the people that each name after `with` brings to it."""
    elders = {name for name, guest in wedding["guests"].items() if guest["elder"]}
    circles = {**wedding["circles"], "elders": elders}

    def members(names):
        return set().union(*(circles.get(name, {name}) for name in names))

    return {
        title: {name: members([name]) - members(photo["without"]) for name in photo["with"]}
        for title, photo in wedding["photos"].items()
    }


def reason_on_the_day(photo, groups, absent, worn):
    lost = [name for name, group in groups.items() if group and group <= absent]
    if lost:
        return f"It needs {lost[0]} (absent)."
    if any(groups.values()) and photo["outfit"] in weddings.OUTFITS[:worn]:
        return f"The couple have moved on from {photo['outfit']}."
    return None


def start_of(wedding):
    return wedding.get("now", weddings.START)


def outfit_worn(wedding):
    return weddings.OUTFITS.index(wedding.get("wearing", weddings.OUTFITS[0]))


def unwrapped(text):
    return re.sub(r",\n +", ", ", text)


def read_shots(sheet):
    """Returns the call sheet's photos, and checks that it has nothing else."""
    section = unwrapped(sheet.partition("CALL SHEET\n")[2].partition("\nRELEASE TIMES\n")[0])
    assert not SHOT.sub("", section), SHOT.sub("", section)

    def names(listed):
        return listed.split(", ") if listed else []

    return [
        Shot(
            new_outfit=found["new_outfit"],
            number=int(found["number"]),
            title=found["title"],
            absent=names(found["absent"]),
            called=minutes(found["called"] or found["taken"]),
            step_in=names(found["step_in"]),
            taken=minutes(found["taken"]),
            stay_close=names(found["stay_close"]),
            free_to_go=names(found["free_to_go"]),
        )
        for found in SHOT.finditer(section)
    ]


def check_heading(wedding, sheet, shots):
    taken_before, heading = len(wedding.get("taken", [])), ""
    if "now" in wedding:
        heading = f"Now {weddings.clock(wedding['now'])}. Photos already taken: {taken_before}\n"
    figures = rf"Photos scheduled: {len(shots)} of {len(wedding['photos']) - taken_before}\b"
    assert re.match(re.escape(heading) + figures, sheet)


def check_order(wedding, shots):
    """The numbers, times and outfits only go forwards, and each photo is in the outfit that it asked for."""
    outfit, now = outfit_worn(wedding), start_of(wedding)
    for number, shot in enumerate(shots, len(wedding.get("taken", [])) + 1):
        assert shot.number == number and now <= shot.called <= shot.taken, shot.title
        now = shot.taken
        if shot.new_outfit:
            assert weddings.OUTFITS.index(shot.new_outfit) >= outfit, shot.title
            outfit = weddings.OUTFITS.index(shot.new_outfit)
        assert wedding["photos"][shot.title]["outfit"] in (None, weddings.OUTFITS[outfit]), shot.title


def check_calls(wedding, shots, people):
    """Following the calls gives each photo its people, and in the end lets them all go."""
    stage, gone, photographed, absent = set(), set(), set(), set(wedding.get("absent", []))
    places = {name: place for place, name in enumerate(wedding["guests"])}

    def called(names, now):
        for name in names:
            guest = wedding["guests"][name]
            assert guest.get("arrives", 0) <= now <= guest.get("leaves", 48 * 60), (name, now)
            assert name not in gone and name not in absent, name
        assert len(set(names)) == len(names)
        return set(names)

    for shot in shots:
        assert not (shot.new_outfit and stage), shot.title
        entering = called(shot.step_in, shot.called)
        assert not entering & stage, shot.title
        stage |= entering

        assert stage and stage == people[shot.title] - absent, shot.title
        assert shot.absent == sorted(people[shot.title] & absent, key=places.get), shot.title
        photographed |= called(stage, shot.taken)

        leaving = called(shot.stay_close + shot.free_to_go, shot.taken)
        assert leaving <= stage, shot.title
        stage -= leaving
        gone.update(shot.free_to_go)
    assert not stage and gone == photographed


def check_reasons(wedding, sheet, shots, groups):
    """Each photo appears once, and has a reason of the right kind if it's left out."""
    absent, worn = set(wedding.get("absent", [])), outfit_worn(wedding)
    reasons = re.findall(r"^- (.*)\n((?:  \w.*\n)+)", sheet, re.M) + [(shot.title, None) for shot in shots]
    assert sorted([title for title, _ in reasons] + wedding.get("taken", [])) == sorted(wedding["photos"])
    for title, reason in reasons:
        if expected := reason_on_the_day(wedding["photos"][title], groups[title], absent, worn):
            assert reason == f"  {expected}\n", title
        elif reason:
            has_people = any(groups[title].values())
            assert reason.startswith("  It can't be called before" if has_people else "  Nobody is in it"), title


def check_release_times(wedding, sheet, shots, people):
    absent = set(wedding.get("absent", []))
    last_shots = {name: shot for shot in shots for name in people[shot.title] - absent}
    photographed = set().union(*(people[title] for title in wedding.get("taken", [])))
    releases = re.findall(r"^  (\S+)  (.*?)(?: \(elder\))?, (.*)$", sheet.partition("RELEASE TIMES\n")[2], re.M)
    assert [name for _, name, _ in releases] == list(wedding["guests"])
    for clock, name, note in releases:
        if last := last_shots.get(name):
            assert note == f"after photo {last.number}" and last.taken <= minutes(clock) <= last.taken + 1, name
            assert minutes(clock) <= wedding["guests"][name].get("leaves", 48 * 60), name
        else:
            why = "absent" if name in absent else "no more photos" if name in photographed else "in no scheduled photo"
            assert (clock, note) == ("--:--", why), name


def follow(wedding, sheet):
    """Returns how many photos were taken."""
    groups = requested_people(wedding)
    people = {title: set().union(*its.values()) for title, its in groups.items()}
    sheet, _, listed = sheet.partition("\nALREADY TAKEN\n\n")
    assert listed == "".join(f"- {title}\n" for title in wedding["photos"] if title in wedding.get("taken", []))

    shots = read_shots(sheet)
    check_heading(wedding, sheet, shots)
    check_order(wedding, shots)
    check_calls(wedding, shots, people)
    check_reasons(wedding, sheet, shots, groups)
    check_release_times(wedding, sheet, shots, people)
    return len(shots)


def check_notice(wedding, sheet, notice):
    """Runs the wedding again with a notice in minutes, and checks what that adds to its sheet."""
    before, _, rest = run({**wedding, "notice": notice}, "--effort", "1").partition("\nSTAND-BY CALLS\n\n")
    section, gap, after = rest.partition("\n\n")
    assert before + gap[:1] + after == sheet and bool(section) == ("CALL SHEET" in sheet)

    places = {name: place for place, name in enumerate(wedding["guests"])}
    heard, lines = {}, []
    for line in unwrapped(section).splitlines():
        clock, number, names = re.fullmatch(r"  (\d\d:\d\d)  For photo (\d+): (.*)", line).groups()
        lines.append((minutes(clock), int(number)))
        assert names.split(", ") == sorted(names.split(", "), key=places.get), line
        for name in names.split(", "):
            assert (name, int(number)) not in heard, line
            heard[name, int(number)] = minutes(clock)
    assert lines == sorted(set(lines))

    last_taken = {}
    for shot in read_shots(sheet):
        for name in shot.step_in:
            due = max(shot.called - notice, start_of(wedding), wedding["guests"][name].get("arrives", 0))
            # Within one minute, the sheet doesn't show which came first. src/stand_by.tests has seconds.
            if (name, shot.number) in heard:
                assert heard.pop((name, shot.number)) == due >= last_taken.get(name, -1), (name, shot.number)
            else:
                assert last_taken.get(name, -1) >= due, (name, shot.number)
        last_taken.update(dict.fromkeys(shot.stay_close, shot.taken))
    assert not heard


def follow_with_notice(wedding, notice):
    """Returns how many photos were taken."""
    sheet = run(wedding, "--effort", "1")
    check_notice(wedding, sheet, notice)
    return follow(wedding, sheet)


def figure(label, sheet):
    return int(re.search(label + r": (\d+)", sheet)[1])


for seed in range(60):
    small = weddings.make(10 + seed, 1 + seed % 20, seed)
    follow_with_notice(small, seed % 13)
    follow_with_notice(weddings.replanned(small, seed), seed % 13)

# The size that the spec speaks of. The search has to beat its own starting orders, and repeat itself.
large = weddings.make(1000, 100)
unsearched, sheet = run(large, "--effort", "0"), run(large)
follow(large, unsearched)
assert follow(large, sheet) == 100
assert figure("Steps in or out", sheet) < 0.9 * figure("Steps in or out", unsearched)
assert figure("elders", sheet) < 0.9 * figure("elders", unsearched)
assert figure("elders", sheet) < figure("other guests", sheet)
assert run(large) == sheet

huge = weddings.make(10_000, 1000)
assert follow_with_notice(huge, 10) > 950
assert follow_with_notice(weddings.replanned(huge), 10) > 200
