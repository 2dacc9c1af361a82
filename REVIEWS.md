# Reviews

## 2027-01-09, second review, at 19cbd02

**One bug found.**

### Bug: when time is short, a third or more of the photos that would fit can be left out
NOTES.md says that the order with the most photos wins. README.md allows the search to "leave out a
photo" when times are very tight, and says to try `--effort 100`. But these ordinary days lose 19 and 20
photos, nearly all of one outfit's or the whole of it, and get the same count with `--effort 100` and
`--effort 1000`. Nothing on the sheet hints that so many more would fit.

**a. A late guest.** Pipe this into `tmp/main`.

    { printf '%s\n' 'start 14:00' 'end 15:06' 'guest Ada' 'guest Senator; arrives 14:35' \
        'outfit Aso-oke' 'outfit Lace; change 30m'
      seq -f 'photo Senator %g; with Ada, Senator; outfit Aso-oke' 6
      seq -f 'photo Early %g; with Ada; outfit Aso-oke' 10
      seq -f 'photo Lace %g; with Ada; outfit Lace' 25; }

- Right: **35 of 41**, the Early photos and then the Lace ones. The program prints that itself if the
  Senator's photos are listed last.
- It gives **16 of 41**, from 14:35 to 14:52. Nothing is taken for 35 minutes, Lace is never worn, and
  all 25 of its photos have "No room was found".
- It's the same in a replan, or with an elder in the Lace photos who `leaves 15:06` in place of the `end`.
  Of 20 such weddings with households of 2 to 8 and the late guest's photos listed first, 11 got 38
  photos where 55 fit.

**b. Too little time for every outfit,** with no guest's times at all.

    { printf '%s\n' 'start 14:00' 'end 15:21' 'guest Ada' \
        'outfit Aso-oke' 'outfit Gown; change 20m' 'outfit Lace; change 20m'
      seq -f 'photo Aso-oke %g; with Ada; outfit Aso-oke' 10
      seq -f 'photo Gown %g; with Ada; outfit Gown' 25
      seq -f 'photo Lace %g; with Ada; outfit Lace' 50; }

- Right: **60 of 85**, by skipping the Gown, as NOTES.md allows. The program prints that itself if the
  Gown's photos are listed last.
- It gives **40 of 85**, with both changes and only 5 of the Lace photos.
- More time can even give fewer photos. With 12 Gown photos and 30 Lace ones, `end 15:02` gets 40, and
  `end 15:20` gets 39.

### What I tried
The first review checked the sheet's rules, and the search on weddings that are tiny or all fit. So I
looked mostly at the search when they can't all fit.
- 2,000 weddings of 12 to 100 photos, with late guests, early leavers and outfit hours, against a
  separate search. The program fitted as many or more in 1,923, one fewer in 63, and 2 to 9 fewer in 14.
- 60 weddings of 30 to 100 photos whose best choice can be worked out exactly. It made that choice in 56.
  Three lost 1 to 3 photos, and one kept a later photo in place of an earlier one.
- Twelve weddings at elder weights of 1, 10 and 1000, at thirty times the effort, and with a start six
  hours before anyone arrives. The waiting and the steps behaved as they should.
- Five weddings under valgrind, which has no AVX-512. The sheets were the same.
- Wrong options, malformed lengths, random bytes, a slow pipe, a file name that isn't UTF-8, and closed
  or full standard streams. Each was handled properly.

### For the owner to decide
The first review's points still stand. These follow from the notes as written, but could hurt.

1. **A replan can't say that a change is under way.** If the couple went at 14:00 for a 30-minute change,
   `now 14:25; wearing` the old outfit counts all 30 minutes again. Naming the new one calls them at
   14:25, while they're still dressing. Setting `now` to when they'll be back works. Should README.md say so?
2. **A change is counted before the couple arrive.** `start 14:00 / outfit A / outfit B; change 30m /
   guest Ada; arrives 15:00 / photo Q; with Ada; outfit B` calls Ada at 15:00, already in B.
3. **The last outfit's `until` stops photos that the couple aren't in.** `start 14:00 /
   outfit A; until 14:30 / guest Obi; arrives 14:45 / photo Friends; with Obi` is unscheduled, since
   "the couple aren't in any outfit for long enough".

## 2027-01-09, at 03ab1e6

**No bug found.**

### What I tried
- 30,000 generated weddings and replans, with outfit hours, absences, notices and shuffled lines,
  against a model written for this review. Every sheet matched, apart from line wrapping and the
  wording of reasons, which I checked in part. The 27,000 with up to six photos also got the best
  order that there is.
- 280 weddings of 10 to 100 photos, each built around a known order, and others at several efforts.
  See the first point below.
- Odd text: accents, Hausa letters, invisible characters, tabs, CR LF, UTF-16, comments after a line,
  missing semicolons, 48:00, and lengths that are zero or huge.
- A file that's empty, cut short, doubled or reached through a link, the sheet piped back in, and one
  core in place of four.
- Up to 70,000 guests, 5,000 photos or 200 outfits. Up to 1,000 photos, the timed runs took about a
  second at most. With 5,000, the slowest took 35 s, and one sheet stood idle for its first five hours.

### For the owner to decide
README.md or NOTES.md allows each of these, but each could hurt. ` / ` stands for a line break.

1. **A photo can be left out when they'd all fit, at an ordinary size.** The wedding from
   `python3 test/weddings.py 300 30 3` has 17 guests with times. It gets 29 of its 30 photos, and all 30
   with `--effort 100`. The reason says "No room was found", and doesn't suggest more effort. Should it,
   or should the search go on for longer while a photo is left out?
2. **A photo can go ahead without the group that it's for, with no warning.**
   `start 14:00 / guest Ada / guest Mama / photo With the elders; with Ada, elders` is a photo of Ada
   alone, since nobody is marked `elder`. So is `with Ada, Umuada; without elders`, if all of Umuada
   are elders. An empty circle that's declared gets a warning. Should these?
3. **`free to go` and the release times ignore unscheduled photos,** as `no more photos` does.
   `start 14:00 / end 14:02 / guest Ada / guest Mama / guest Obi / photo One; with Ada, Mama /
   photo Two; with Obi, Mama` tells Mama that she's free to go. A replan with a later end would need her.
4. **Running past the worn outfit's `until` loses its photos, and the reason doesn't name that time.**
   `start 14:00 / outfit A; until 14:30 / outfit B; change 10m / guest Ada / photo Q; with Ada; outfit A /
   now 14:35; wearing A` says that Q "has to be taken by 24:00 (the end)", and that the couple "aren't in
   A for long enough". They have it on, and only moving the `until` would help.
5. **A long notice can mean no call at all.** With `notice 60m`, a guest who is photographed at 14:01
   and steps in again at 15:00 counts as close by for all 59 minutes, and gets no stand-by call.
6. **Stepping out can run past a guest's leaving.** With `start 14:00` and one photo of 300 people, an
   elder who `leaves 14:16` is photographed at 14:16, and the stage takes until 14:31 to clear.

The owner has already settled these, and they behave as README.md says:
- `guest Mama leaves 14.30` is a name, and `arrives 06:30` for 18:30 is kept, so both guests are called
  at 15:00.
- Joining a file that ends in a comment, with no line break, loses the next file's first line.
- The couple never change early, so they can stand idle for an hour and then lose a photo to a change.
- `no more photos` is shown for a guest whom an unscheduled photo needs.
