# photo-order

A large wedding can have a hundred group photos. This program puts them in an order that cuts the
shuffling on and off the stage, and lets the elders go early. The committee lists the guests, the
couple's outfits and the photos in a text file. The program prints the announcer's call sheet, the time
when each guest may go, and the reason for any photo that had to be left out.

## Running it

This is the file examples/small.txt.

    # List the photos that matter most first.
    start 14:00
    outfit Aso-oke
    outfit White lace; change 20m
    circle Okafors
    guest Adaeze; in Okafors
    guest Tunde
    guest Mama; elder; in Okafors; leaves 14:30
    guest Emeka; in Okafors
    guest Senator Bello; arrives 15:00
    photo Young Okafors; with Tunde, Okafors; without elders; outfit White lace
    photo With Mama; with Adaeze, Tunde, Mama
    photo Mama and the Senator; with Mama, Senator Bello

Build the program, and give it that file.

    stet build
    tmp/main examples/small.txt

It prints this sheet.

    Photos scheduled: 2 of 3, from 14:00 to 14:23
    Steps in or out: 12
    Average wait for elders: 1 min
    Average wait for other guests: 22 min

    UNSCHEDULED

    - Mama and the Senator
      It can't be called before 15:00 (Senator Bello arrives), and has to be taken by 14:30 (Mama leaves).
      There's no such time.

    CALL SHEET

    == Outfit: Aso-oke ==

    1. With Mama
      14:00  Step in: Adaeze, Tunde, Mama
      14:01  Take the photo, with 3 people
             Step out, stay close: Adaeze, Tunde
             Step out, free to go: Mama

    == Outfit: White lace ==

    2. Young Okafors
      14:21  Step in: Adaeze, Tunde, Emeka
      14:22  Take the photo, with 3 people
             Step out, free to go: Adaeze, Tunde, Emeka

    RELEASE TIMES

      14:23  Adaeze, after photo 2
      14:23  Tunde, after photo 2
      14:02  Mama (elder), after photo 1
      14:23  Emeka, after photo 2
      --:--  Senator Bello, in no scheduled photo

There's a fuller wedding in examples/wedding.txt. If you name no file, the program reads standard input.
If the file has mistakes, it lists them by line and prints no sheet. If it finds no room for a photo, try
`--effort 100`, which searches ten times as long.

## Writing the file

Each line begins with a keyword, and a line that starts with `#` is a comment.

| Line | Meaning | Clauses, each after a `;` |
|-|-|-|
| `start TIME` | When the photos may begin. This is the only line that's required | |
| `end TIME` | When the last one has to be taken. The default is 24:00 | |
| `pose LENGTH` | How long it takes to arrange and take a photo. The default is 60s | |
| `step LENGTH` | How long each person takes to step in or out. The default is 3s | |
| `elder-weight N` | An elder's waiting counts as N other guests', from 1 to 1000. The default is 10 | |
| `notice LENGTH` | How long before stepping in a guest is told to stand by. Without it, there are no stand-by calls | |
| `circle NAME` | A family, an association or any other set of guests | |
| `guest NAME` | Anyone who is photographed, including the couple | `elder`, `in CIRCLES`, `arrives TIME`, `leaves TIME` |
| `outfit NAME` | The couple's outfits, in the order that they're worn | `change LENGTH` (required for all but the first), `from TIME`, `until TIME` |
| `photo TITLE` | A requested group. List those that matter most first | `with NAMES` (required), `without NAMES`, `outfit NAME` (or else any outfit) |

A TIME is HH:MM on a 24-hour clock, and goes on past midnight as 25:30, up to 48:00. A LENGTH is like
`45s` or `15m`. NAMES are guests and circles with commas between, and the circles `everyone` and
`elders` are built in. `without` always wins over `with`, even for a guest who is included by name.

## Giving guests notice

Add a line such as `notice 10m` anywhere in the file, so that ushers can call people from their tables
ahead of time. If any photo is scheduled, that adds a section between the call sheet and the release
times, and it changes nothing else. For the file above, the section is this.

    STAND-BY CALLS

      14:00  For photo 1: Adaeze, Tunde, Mama
      14:11  For photo 2: Adaeze, Tunde, Emeka

## Replanning on the day

If the day runs late or some guests don't come, add lines like these anywhere in the file, and run it
again. The remaining photos may be reordered, so use the new sheet in place of the old one.

    now 14:40; wearing White lace
    taken With Mama
    absent Emeka

| Line | Meaning | Clauses, each after a `;` |
|-|-|-|
| `now TIME` | The sheet begins then, from an empty stage, and waiting counts from then. Give it once, and not before the start | `wearing OUTFIT` (required if the file lists any outfit) |
| `taken TITLE` | One photo that's done. It needs a `now`. The figures leave it out, and the numbers go on from it | |
| `absent GUESTS` | Guests who didn't come, with commas between, and no circles. It needs no `now`, and there may be several | |

The new sheet begins with the time and the count of photos that are already taken, and lists those photos
last, under `ALREADY TAKEN`. A photo that goes ahead without someone names them on an `Absent:` line.
To replan during a change, set `now` to when the couple will be back, wearing the new outfit.

Look at the unscheduled photos before you let anyone go home. `free to go`, `no more photos` and the
release times all ignore them, but a later replan may schedule one, and call back guests who were
released.

## What's proved, and what's only tested

The compiler proves these rules for every run that finishes, whatever order the search finds.
- Every photo is called, listed as unscheduled or listed as already taken, exactly once.
- A photo asks for just those after `with`, less those after `without`. Following the calls puts exactly
  those people on the stage, apart from any who are absent.
- A file is refused if it has an unknown name after `with`, `without` or `in`.
- Nobody is called in, photographed or called out before arriving or after leaving.
- The outfits never go backwards, and each photo is in the outfit that it asked for.
- Nobody is told that they're free to go while a later photo on the sheet needs them.

The rules are proved for the file as it was read, and for the sheet before it's laid out. Much of the
reading and most of the printing are only tested. The rules count in seconds, so the minute that's
printed beside a call can be up to 59 seconds early.

That the order is a good one is only tested too. It may not be the best, and another order might fit a
photo that was left out. [The proofs and tests in full](#the-proofs-and-tests-in-full) are at the end.

## Finer rules and limits

### Mistakes and warnings

The exit code is 0 if a sheet was printed, even with unscheduled photos. It's 1 for mistakes in the file,
2 for a wrong option or a file that can't be read, and 3 if the output couldn't be written.

Two likely slips count as mistakes:
- A guest's or an outfit's name that has a colon between two digits, as in `guest Mama leaves 14:30`,
  where a `;` is missing. Circles and photo titles may have one.
- An `arrives`, `leaves`, `from` or `until` that's earlier than both 06:00 and the start, such as 00:30
  for 24:30.

The program guesses no further. Other slips, such as `guest Mama elder`, or 06:30 for 18:30, are taken
as written.

If the file has no mistakes, two things get a warning on standard error:
- A declared circle that has no guests, and that a photo names after `with` or `without`.
- Any other name after `with` that supplies none of a photo's people, if it has some after its exclusions.
  That might be `elders` when nobody is marked `elder`, or a circle whose guests are all excluded. `now`,
  `taken` and `absent` make no difference.

Warnings go by line, and then as the names are written. They don't change the sheet or the exit code.

    photo-order: line 2: warning: the circle "Old Boys" has no guests
    photo-order: line 5: warning: "Umuada" puts nobody in this photo

Files can be joined, as by `cat`, but each must end with a line break. Otherwise its last line and the
next file's first become one, and a photo could be lost in a comment.

### Outfits

Nobody is called for a photo in an outfit until its turn has come. That's its own `from`, or the `from`
of any outfit above it plus its own `change`, whichever is latest. If that leaves no time before its
`until`, the photos that need it are unscheduled.

The program doesn't know who the couple are. So a change doesn't wait for their `arrives`, and an outfit's
hours also bind photos without them.

The couple never change early. A photo that allows any outfit is taken in the one that they have on, if
it can be, even when changing in an idle hour before it would have saved a later photo. To get round
that, name the later outfit on that photo's line.

If it's the outfits' times that stop a photo, its reason ends with them, for each outfit that it could
still be in.

    Lace isn't ready before 14:50.
    Lace is only worn until 14:51.

The first is the outfit's turn, or the start (or `now`) plus its own change, whichever is later. The
second is its `until`. Each is only given if it's tighter than the photo's own time, in the reason's first
line.

### Stand-by calls

A guest gets a call for each time that they step in, with as much warning as it can give, up to the
notice. It's never before the start, or `now` in a replan, or before they arrive. It may fall during an
outfit change, or before the outfit's turn. They get none if their previous photo on the sheet is taken
at or after the moment of that call, since they're still close by.

The lines go by their times, and then by their photos' numbers. Times are worked out in seconds and show
the minute that they fall in, so with `notice 100s`, the times shown can be two minutes apart.

### Replans

The couple already have the `wearing` outfit on. Its `from`, and those above it, no longer hold back any
outfit, but every `until` still holds. A photo that needs an outfit above it is unscheduled. `taken` for
one that needs an outfit below it is a mistake, since `wearing` is probably out of date.

An absent guest's times no longer count, and their photos go ahead without them, unless one would lose
its point. That's when a guest or circle after `with` has someone left after `without`, and they're all
absent. The photo is then unscheduled.

### How the order is chosen

When the photos can't all fit, the order with the most photos wins, so one long photo may be left out
for two short ones, even if it's listed first. Between equal numbers, the lowest sum of places in the
list wins, so the 2nd and 3rd are kept in preference to the 1st and 5th. After that it cuts the guests'
waiting, with the elders' weighted, and the steps in and out.

Each photo's people are a row of bits, and SIMD compares every row with every other. Four annealing
searches then run side by side on those counts. If photos are left out, four more start by rebuilding
whole stretches of the day, to find whether it's better to skip an outfit or not to wait for a late
guest. Their order is only used if it has more photos, or as many and those listed earlier.

The order is good but may not be the best. With up to about 120 photos, expect it now and then to fit one
or two fewer than some other order would. That's what trials show, and isn't a guarantee. Larger weddings
get fewer rebuilds, and beyond several hundred photos they get none, so they can lose a whole run of
photos, even an outfit's. So can any wedding at less than the default effort. The same file and effort
always give the same sheet.

| Guests | Photos | Time on four cores | Memory |
|-:|-:|-:|-:|
| 1,000 | 100 | 0.15 s | 3 MB |
| 2,000 | 200 | 0.3 s, or 1.3 s if some can't fit | 4 MB |
| 10,000 | 1,000 | 0.3 s | 13 MB |
| 50,000 | 5,000 | 7 s | 140 MB |

The last two get a shorter search for their size, so their orders are rougher. These times are with
AVX-512, and with only AVX2 the search takes about a quarter longer. `python3 test/load.py FOLDER`
writes the large weddings that it's tuned on.

## The proofs and tests in full

`stet prove --list-claims` lists the claims. They're about runs that finish.

The proofs stop at three places, which matter to all of the rules below.
- **Much of reading the file is only tested.** That's splitting it into lines, clauses and names,
  getting to every line, listing the names and titles that it declares, telling whether two names are
  the same, and accepting a good file. It's also reading the settings, the guests' times, the outfits'
  order and changes, which outfit a photo asks for, and whose waiting counts as an elder's. The rules
  are proved for those as they were read.
- **Most of the printing is only tested.** That's printing every line, in order and with the right
  names and titles, and also the photos' numbers, the figures at the top, the `Absent:` lines, the
  wording of the reasons and the words for a guest who has no release time.
- **The rules count in seconds.** A call shows the minute that it falls in, so the printed time can be
  up to 59 seconds early.

### Proved

**Reading the file** (src/reader*.stet)
- A photo asks for just those after `with`, less those after `without`. If it goes ahead, its people
  are those of them who aren't absent.
- A circle has just the guests whose lines put them in it. That goes for `everyone` and `elders` too.
- A file is refused if it has an unknown name after `with`, `without` or `in`, an unknown clause on a
  guest's or a photo's line, or either of the two slips above.
- An outfit's `from` and `until` are kept as written.
- In a photo that has people, just those names after `with` that supply none of them are picked out for a
  warning. Giving the warnings is only tested.

**Reading a replan** (src/reader*.stet)
- The day starts at the `now` time, with only the outfits from the `wearing` one on. That one loses its
  `from` and its change, and they're otherwise as they were. A `now` before the start is refused.
- Just the photos after `taken` are taken, and just the guests after `absent` are absent. Those lines
  are refused if they have an unknown title or guest, a circle or a clause. The other mistakes in a
  replan are only tested, including `taken` for an outfit that's still to come.
- A photo that has people and isn't taken is ruled out in just two cases: absence has cost it its
  point, or it needs an outfit that's past. Which absent guest or circle its reason names is only tested.

**The sheet,** whatever order the search proposes (src/sheet.stet)
- Every photo is called, listed as unscheduled or listed as already taken, exactly once. None is called
  that's taken or ruled out, and those listed as taken are just the taken ones.
- Nothing is called before the start, or `now` in a replan, and no absent guest is called.
- Nobody is called in, photographed or called out before arriving or after leaving.
- The outfits never go backwards. Each photo is in the outfit that it asked for. It's called once that
  outfit's turn has come, and taken by its `until`.
- There's time for each step in or out, each pose and each change, including a change before the
  first photo. But stepping out after a photo may run past the end, or past a guest's leaving.
- Following the calls gives each photo exactly its people. Those who step in were off the stage,
  those who step out were on it, and it's empty for a change and at the end.
- Those who are in the next photo stay on the stage, unless the outfit changes, or one of its guests is
  over five minutes away and wouldn't be there by the time that everyone had stepped out.
- Everyone who is photographed is released after their own last photo on this sheet, and no earlier.

**What's left out, and why** (src/search.stet, src/reasons.stet, src/reader_photos.stet)
- Unless it's empty or ruled out, a photo is only unscheduled if it can't be added anywhere in the final
  order without pushing another out. So if any photo fits by itself, the sheet isn't empty.
- That doesn't mean that it can't be done. Another order might fit it, and so might changing outfit
  early or keeping people on the stage through a longer wait, which the program never does.
- The reason that's chosen for such a photo is true: the guests are never there together, or not for
  long enough from an empty stage, or the outfits' turns, hours and changes don't allow it, or else it
  would fit by itself. The guests that it names are the last to arrive and the first to leave.
- If a photo asks for nobody, the reason that's chosen is the exclusions just when its `with` has guests.
- If the outfits are blamed, each one that the photo allows has at least one time to give: the soonest that
  the couple could be called in it, up to 48:00, or its `until`. Putting those times in the reason is only
  tested.

**Stand-by calls** (src/stand_by.stet)
- A call names only guests who step in for that photo. It's never after their `Step in`, or more than
  the notice before it. Nor is it before the start or `now`, or while they're away.
- Each step in gets one call, as early as those rules allow. But it gets none if the guest's previous
  photo on this sheet is taken at or after that moment.
- The calls go by their minutes and then by their photos, with at most one for each minute and photo.

**The printed times** (src/report.stet)
- The time beside a call to stand by, to step in or to take a photo is one at which those people are
  all there.
- A release time is never before one of the guest's photos or after they leave, and is less than a
  minute after their last.
- Nobody is told that they're free to go while a later photo on this sheet needs them. An unscheduled
  photo doesn't count, for this or for the release times.

**The search's shortcuts**
- The SIMD counts are the number of people that each pair of photos share (src/overlaps.stet).
- Adding up the guests' weights in groups gives the same total as one by one (src/rosters.stet).
- The quick way to time a photo gives the same outfit and time as the sheet would, and can't stop the
  program (src/problem.stet).
- When the search moves or adds a photo, all the times stay right, and no photo is lost or repeated.
  A move that it judges to fit does fit (src/plan*.stet).
- While it's cutting the waiting, its quick estimate of the waiting that a move adds is never too high.

### Only tested
- That the order is a good one: as many photos fit as can, those listed first are kept, elders go early
  and few people have to move. The search is compared with trying every order on small weddings. On
  short days of up to 120 photos, a script compares it with every choice of outfits to wear and late
  guests to wait for. It can miss the best order.
- The warnings, with their words and their order.
- That adding `notice` changes nothing else in the output.
- That the sheet has no needless steps or pauses, given its order.
- The rest of the search: the count of steps, the running total of the cost, the quick refusal of a
  move that mixes up the outfits, the rebuilds and the random choices. A slip there could give a worse
  order, even one that fits fewer photos, or stop the program, but couldn't break a rule above on a printed
  sheet. Plans are compared with their sheets after generated changes. The whole search is compared with
  the plain one in src/plain_search.tests, and a script checks the sheets of twelve large weddings.
- The parts that are named above. A script acts out the printed sheets of weddings and replans with
  up to 1,000 photos, and another runs the examples at the top of this page.

### Checked as it runs
The program as a whole isn't proved never to panic. Indexes and arithmetic that aren't proved safe,
such as the sums of the cost, are checked as it runs, and a failure stops it with exit code 101.
