# Notes

## Open questions
None.

## Rules that must always hold
1. Every photo that we asked for appears exactly once: called, unscheduled with a true reason, or
   already taken. A taken photo is never called again.
2. Nobody is called before they arrive or after they leave, even to stand by.
3. The couple never go back to an earlier outfit, and each photo is in the outfit that we asked for.
4. No absent guest is called. If everyone follows the step-in and step-out calls, each photo has
   exactly the people that we asked for who aren't absent.
5. Nobody is released while a photo still needs them.
6. A mistyped name is reported, and never quietly changes who is in a photo.
7. No photo is called before its outfit's turn has come, or taken after the `until` that we wrote.
   The `wearing` outfit's turn has come, and its `from` and those above it hold back no outfit.
   A stand-by call doesn't have to wait for the turn.
8. Unless the outfit changes, nobody who is needed in the next photo steps out when it would be ready
   by the time the stage had cleared.
9. A file never gives a sheet if a guest's or an outfit's name has a colon between two digits, or if
   an `arrives`, `leaves`, `from` or `until` is earlier than both 06:00 and the start.
10. Nothing is called before `now`, or in an outfit above the one being worn.
11. A stand-by call names only guests who step in for that photo. It's never after their `Step in`, or
    more than the notice before it, counting in seconds.
12. Adding `notice` changes nothing else in the output.
13. A reason that blames the outfits gives a true time for each one that the photo could still be in.
14. A photo never goes ahead unwarned when a name after its `with` supplies nobody, absences aside.

## Other rules
- When the photos can't all fit, the order with the most photos wins, and then the one with the
  lowest sum of their places in the list. Taken and unscheduled photos keep their places.
- A late guest isn't waited for, and an outfit is skipped, if more photos then fit. With up to about 120
  photos and the default effort, the search may miss one or two, but not a run of them.
- The couple never change early, even while nobody is ready for them. A photo that allows any outfit
  is taken in the one that they have on, if it can be.
- Nothing is taken during an outfit change, even a photo without the couple.
- Exclusion wins, even over a guest who is included by name.
- People step out as soon as a photo is taken, unless they're in the next one. Everyone steps out for
  an outfit change, or if the next photo won't be ready within five minutes, or within the time that
  they'd all take to step out, whichever is longer. Exactly that long counts as within.
- A photo may be taken at the very moment that one of its guests leaves.
- A guest with no `arrives` or `leaves` is there throughout, and waits from the start (or `now`) or
  from arriving, whichever is later.
- A step in or out counts as much as ten minutes' waiting by a guest who isn't an elder.
- The couple start in the first outfit, or the `wearing` one. They only change when a photo needs it,
  and may skip an outfit.
- An outfit's `from` doesn't end the one before it. To do that, give that one an `until`. No photo at
  all is called before the first outfit's `from`, unless there's a `now`.
- An outfit's turn counts its own change, and not the changes of any that are skipped on the way.
- Calls show the minute that they fall in, and release times are rounded up to the next minute.
- A photo that has nobody left in it is unscheduled, and isn't a mistake in the file.
- An empty circle is warned of once, at the line that declares it. A name that puts nobody in a photo is
  warned of once at each such photo's line, spelt as declared, or in lower case if it's built in.
- A name whose guests are in the photo gets no warning, even if another name brings them all too.
- A reason that says there's too little time counts from an empty stage. The photo might be quick
  enough straight after one with some of the same people, but there's no such place for it on the sheet.
- An outfit's `isn't ready before` is compared in seconds, so it can show the same minute as the photo's
  `can't be called before`. It shows 48:00 at most.
- A photo is only left out if it fits nowhere in the final order without pushing another out.
- A line ends at any kind of line break, including a lone CR and a word processor's soft break.
- Byte-order marks at the start of any line are ignored, so files can be joined. One inside a line is
  an invisible character, and doesn't end it.
- Names match whatever their case, spacing or invisible characters, but accents count. Guests and
  circles can't share a name or have a comma in one, and two photos can't share a title.
- Names in calls, `Absent:` lines and release times are in the guest list's order.
- `now` may be the start itself, or after the end. Reasons then say `(now)` for `(the start)`.
- Small-hours slips are judged by the start and not by `now`, even on an absent guest's line.
- Titles after `taken` match as names do. A repeated title or absent guest counts once.
- Only a taken photo that names an outfit is checked against `wearing`.
- A taken photo is listed as taken whoever is absent, and even if nobody was ever in it.
- A photo that nobody was ever in keeps that as its reason. Otherwise absence comes first, then an
  outfit that's past, then the reasons about time.
- A photo that's unscheduled for absence gives the first name on its line that it lost, spelt as
  declared, or in lower case if it's built in.
- A guest who is in a taken photo and in no scheduled one has `no more photos`, even if an unscheduled
  one has them. An absent guest is shown as `absent`, even if they're in a taken photo.
- A circle whose guests are all absent isn't empty, so it gets no warning.
- A guest who arrives within the notice gets their stand-by call as they arrive, even if that's the
  moment that they step in. So one photo can have several stand-by lines.
- Only a photo on this sheet makes a guest too close by for a stand-by call. A `taken` one doesn't.
