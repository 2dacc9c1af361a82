# Reviews

## 2027-01-09, at 03ab1e6

**No bug found.**

### What I tried
- 30,000 generated weddings and replans, with outfit hours, absences, notices and shuffled lines,
  against a model written for this review. Every sheet matched, apart from line wrapping and the
  wording of reasons, which I checked in part. The 27,000 with up to six photos also got the best
  order that there is.
- 280 weddings of 10 to 100 photos, each built around a known order, and others at several efforts.
  See the first point below.
- Odd text: accents, Hausa letters, invisible characters, tabs, CR LF, UTF-16, comments after a line,
  missing semicolons, 48:00, and lengths that are zero or huge.
- A file that's empty, cut short, doubled or reached through a link, the sheet piped back in, and one
  core in place of four.
- Up to 70,000 guests, 5,000 photos or 200 outfits. Up to 1,000 photos, the timed runs took about a
  second at most. With 5,000, the slowest took 35 s, and one sheet stood idle for its first five hours.

### For the owner to decide
README.md or NOTES.md allows each of these, but each could hurt. ` / ` stands for a line break.

1. **A photo can be left out when they'd all fit, at an ordinary size.** The wedding from
   `python3 test/weddings.py 300 30 3` has 17 guests with times. It gets 29 of its 30 photos, and all 30
   with `--effort 100`. The reason says "No room was found", and doesn't suggest more effort. Should it,
   or should the search go on for longer while a photo is left out?
2. **A photo can go ahead without the group that it's for, with no warning.**
   `start 14:00 / guest Ada / guest Mama / photo With the elders; with Ada, elders` is a photo of Ada
   alone, since nobody is marked `elder`. So is `with Ada, Umuada; without elders`, if all of Umuada
   are elders. An empty circle that's declared gets a warning. Should these?
3. **`free to go` and the release times ignore unscheduled photos,** as `no more photos` does.
   `start 14:00 / end 14:02 / guest Ada / guest Mama / guest Obi / photo One; with Ada, Mama /
   photo Two; with Obi, Mama` tells Mama that she's free to go. A replan with a later end would need her.
4. **Running past the worn outfit's `until` loses its photos, and the reason doesn't name that time.**
   `start 14:00 / outfit A; until 14:30 / outfit B; change 10m / guest Ada / photo Q; with Ada; outfit A /
   now 14:35; wearing A` says that Q "has to be taken by 24:00 (the end)", and that the couple "aren't in
   A for long enough". They have it on, and only moving the `until` would help.
5. **A long notice can mean no call at all.** With `notice 60m`, a guest who is photographed at 14:01
   and steps in again at 15:00 counts as close by for all 59 minutes, and gets no stand-by call.
6. **Stepping out can run past a guest's leaving.** With `start 14:00` and one photo of 300 people, an
   elder who `leaves 14:16` is photographed at 14:16, and the stage takes until 14:31 to clear.

The owner has already settled these, and they behave as README.md says:
- `guest Mama leaves 14.30` is a name, and `arrives 06:30` for 18:30 is kept, so both guests are called
  at 15:00.
- Joining a file that ends in a comment, with no line break, loses the next file's first line.
- The couple never change early, so they can stand idle for an hour and then lose a photo to a change.
- `no more photos` is shown for a guest whom an unscheduled photo needs.
