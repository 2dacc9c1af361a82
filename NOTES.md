# Notes

## Open questions
None.

## Rules that must always hold
1. Every photo that we asked for appears exactly once: called, unscheduled with a true reason, or
   already taken. A taken photo is never called again.
2. Nobody is called before they arrive or after they leave, even to stand by.
3. The couple never go back to an earlier outfit, and each photo is in the outfit that we asked for.
4. No absent guest is called. If everyone follows the step-in and step-out calls, each photo has
   exactly the people that we asked for who aren't absent.
5. Nobody is released while a photo still needs them.
6. A mistyped name is reported, and never quietly changes who is in a photo.
7. No photo is called before its outfit's turn has come, or taken after the `until` that we wrote.
   The `wearing` outfit's turn has come, and its `from` and those above it hold back no outfit.
   A stand-by call doesn't have to wait for the turn.
8. Unless the outfit changes, nobody who is needed in the next photo steps out when it would be ready
   by the time the stage had cleared.
9. A file never gives a sheet if a guest's or an outfit's name has a colon between two digits, or if
   an `arrives`, `leaves`, `from` or `until` is earlier than both 06:00 and the start.
10. Nothing is called before `now`, or in an outfit above the one being worn.
11. A stand-by call names only guests who step in for that photo. It's never after their `Step in`, or
    more than the notice before it, counting in seconds.
12. Adding `notice` changes nothing else in the output.
13. A reason that blames the outfits gives a true time for each one that the photo could still be in.
14. A photo never goes ahead unwarned when a name after its `with` supplies nobody, absences aside.

## Other rules
These are the ones that neither SPEC.md nor README.md gives.

**The file**
- A line ends at any kind of line break, including a lone CR and a word processor's soft break.
  Byte-order marks at its start are ignored. One inside it is an invisible character, and doesn't end it.
- Names and titles match whatever their case, spacing or invisible characters, but accents count. Guests
  and circles can't share a name or have a comma in one, and two photos can't share a title.
- `now` may be the start itself, or after the end. Small-hours slips are judged by the start and not by
  `now`, even on an absent guest's line.
- A repeated `taken` title or `absent` guest counts once.

**The order and its times**
- Taken and unscheduled photos keep their places in the list, for choosing which to leave out.
- A step in or out counts as much as ten minutes' waiting by a guest who isn't an elder.
- A guest with no `arrives` or `leaves` is there throughout. Waiting counts from the start (or `now`) or
  from arriving, whichever is later. A photo may be taken at the very moment that one of its guests leaves.
- People step out as soon as a photo is taken, unless they stay for the next. They do stay if it's ready
  in exactly five minutes, or exactly the time that they'd all take to step out.
- The couple start in the first outfit, or the `wearing` one. Unless there's a `now`, no photo at all is
  called before the first outfit's `from`. An outfit's `from` doesn't end the one before it, which takes
  an `until`.
- Nothing is taken during an outfit change, even a photo without the couple.

**Reasons and warnings**
- A taken photo is listed as taken whoever is absent, and even if nobody was ever in it. Any other that
  nobody was ever in is unscheduled for that reason, and isn't a mistake. Otherwise absence comes first,
  then an outfit that's past, then the reasons about time.
- A reason about absence gives the first name on the photo's line that it lost. There and in a warning, a
  name is spelt as declared, or in lower case if it's built in.
- In a replan, reasons say `(now)` for `(the start)`.
- A reason that says there's too little time counts from an empty stage. The photo might be quick
  enough straight after one with some of the same people, but there's no such place for it on the sheet.
- An outfit's `isn't ready before` is compared in seconds, so it can show the same minute as the photo's
  `can't be called before`.
- An empty circle is warned of once, at the line that declares it. A name that puts nobody in a photo is
  warned of once at each such photo's line, but not just because another name brings all its guests too.

**The sheet**
- Names in calls, `Absent:` lines and release times are in the guest list's order.
- Release times are rounded up to the next minute.
- A guest who is in a taken photo and in no scheduled one has `no more photos`. An absent guest is shown
  as `absent`, even if they're in a taken photo.
- A guest who arrives within the notice gets their stand-by call as they arrive, even if that's the
  moment that they step in. So one photo can have several stand-by lines. A `taken` photo never makes
  a guest too close by for a call.
