# photo-order

Puts a wedding's group photos in an order that cuts shuffling and lets the elders go early. It prints
the announcer's call sheet, each guest's release time, and the reason for any photo that was left out.

    stet build
    tmp/main examples/wedding.txt

Part of what that prints:

    2. The Okafors
      14:01  Step in: Tunde, Chief Okafor, Lolo Okafor, Emeka, Chidi
      14:03  Take the photo, with 8 people
             Step out, stay close: Emeka, Chidi
             Step out, free to go: Mama Nnukwu, Aunty Ngozi

With no file, it reads standard input. The exit code is 0 if a sheet was printed, even with
unscheduled photos, 1 for mistakes in the file, which are listed by line, 2 for a wrong option or a
file that can't be read, and 3 if the output couldn't be written.

## The committee's file

    # A line that starts with # is a comment.
    start 14:00
    outfit Aso-oke
    outfit White lace; change 20m; from 14:30
    circle Okafor family
    guest Adaeze; in Okafor family
    guest Tunde
    guest Mama Nnukwu; elder; in Okafor family; leaves 14:30
    photo With Mama; with Adaeze, Tunde, Mama Nnukwu; outfit Aso-oke
    photo Young Okafors; with Okafor family, Tunde; without elders; outfit White lace

| Line | Meaning | Clauses, each after a `;` |
|-|-|-|
| `start TIME` | When the photos may begin. This is the only line that's required | |
| `end TIME` | When the last one has to be taken. The default is 24:00 | |
| `pose LENGTH` | How long it takes to arrange and take a photo. The default is 60s | |
| `step LENGTH` | How long each person takes to step in or out. The default is 3s | |
| `elder-weight N` | An elder's waiting counts as N other guests', from 1 to 1000. The default is 10 | |
| `circle NAME` | A family, an association or any other set of guests | |
| `guest NAME` | Anyone who is photographed, including the couple | `elder`, `in CIRCLES`, `arrives TIME`, `leaves TIME` |
| `outfit NAME` | The couple's outfits, in the order that they're worn | `change LENGTH` (required for all but the first), `from TIME`, `until TIME` |
| `photo TITLE` | A requested group. List those that matter most first | `with NAMES` (required), `without NAMES`, `outfit NAME` (or else any outfit) |

A TIME is HH:MM on a 24-hour clock, and goes on past midnight as 25:30, up to 48:00. A LENGTH is like
`45s` or `15m`. NAMES are guests and circles with commas between, and the circles `everyone` and
`elders` are built in. `without` always wins over `with`.

## How the order is chosen

First it fits in as many photos as it can, favoring those listed first if it has to choose. Then it
cuts the guests' waiting, with the elders' weighted, and the steps in and out. Each photo's people are
a row of bits, and SIMD compares every row with every other. Four annealing searches then run side by
side on those counts. The order is good but may not be the best, and if the times are very tight, it
can leave out a photo that some other order would fit. `--effort 100` searches ten times as long as
the default. The same file and effort always give the same sheet.

| Guests | Photos | Time on four cores | Memory |
|-:|-:|-:|-:|
| 1,000 | 100 | 0.15 s | 3 MB |
| 2,000 | 200 | 0.3 s, or 0.5 s if some can't fit | 4 MB |
| 10,000 | 1,000 | 0.3 s | 13 MB |
| 50,000 | 5,000 | 7 s | 140 MB |

The last two get a shorter search for their size, so their orders are rougher. These times are with
AVX-512, and with only AVX2 the search takes about a quarter longer. `python3 test/load.py FOLDER`
writes the large weddings that it's tuned on.

## What's proved, and what's tested

These are proved of the sheet, whatever order the search proposes (src/sheet.stet):
- Every photo is on the call sheet exactly once, or else is listed once as unscheduled.
- Nobody is called in, photographed or called out before arriving or after leaving.
- The outfits never go backwards, and there's time for each change between two photos. Each photo is
  in the outfit that it asked for, within that outfit's hours.
- Following the step-in and step-out calls gives each photo exactly its people.
- Everyone who is photographed is released after their own last photo, and no earlier.

The rest is only tested:
- Reading the file, which includes working out who is in each photo, and printing the sheet and the
  reasons. A script acts out the printed sheets of weddings with up to 1,000 photos.
- That photos get scheduled at all, and in a good order. The search is compared with trying every
  order on small weddings, and the SIMD counts are compared with plain sets.
- That the tuned search gives the same order as the plain one in src/plain_search.tests. They're
  compared on generated weddings, and a script checks the sheets of twelve large ones.

Indexes and arithmetic that aren't proved safe are checked as the program runs.
