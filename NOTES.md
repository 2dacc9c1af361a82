# Notes

## Open questions
- **Should a byte-order mark in the middle of a line end it?** For now it's just an invisible
  character. If a file with no line break at its end is joined to another, their two lines become one,
  so a photo could be lost in a comment.

## Rules that must always hold
1. Every photo that we asked for is on the sheet exactly once, or is listed as unscheduled with a
   reason, and the reason is true.
2. Nobody is called before they arrive or after they leave.
3. The couple never go back to an earlier outfit, and each photo is in the outfit that we asked for.
4. If everyone follows the step-in and step-out calls, each photo has exactly the people that we
   asked for.
5. Nobody is released while a photo still needs them.
6. A mistyped name is reported, and never quietly changes who is in a photo.
7. No photo is called before its outfit's turn has come, or taken after the `until` that we wrote.
8. Unless the outfit changes, nobody who is needed in the next photo steps out when it would be ready
   by the time the stage had cleared.
9. A file never gives a sheet if a guest's or an outfit's name has a colon between two digits, or if
   an `arrives`, `leaves`, `from` or `until` is earlier than both 06:00 and the start.

## Other rules
- When the photos can't all fit, the order with the most photos wins, and then the one with the
  lowest sum of their places in the list.
- The couple never change early, even while nobody is ready for them. A photo that allows any outfit
  is taken in the one that they have on, if it can be.
- Nothing is taken during an outfit change, even a photo without the couple.
- Exclusion wins, even over a guest who is included by name.
- People step out as soon as a photo is taken, unless they're in the next one. Everyone steps out for
  an outfit change, or if the next photo won't be ready within five minutes, or within the time that
  they'd all take to step out, whichever is longer. Exactly that long counts as within.
- A photo may be taken at the very moment that one of its guests leaves.
- A guest with no `arrives` or `leaves` is there throughout, and waits from the start or from
  arriving, whichever is later.
- A step in or out counts as much as ten minutes' waiting by a guest who isn't an elder.
- The couple start in the first outfit. They only change when a photo needs it, and may skip an outfit.
- An outfit's `from` doesn't end the one before it. To do that, give that one an `until`. No photo at
  all is called before the first outfit's `from`.
- An outfit's turn counts its own change, and not the changes of any that are skipped on the way.
- Calls show the minute that they fall in, and release times are rounded up to the next minute.
- A photo that has nobody left in it is unscheduled, and isn't a mistake in the file.
- Warnings come in the order of the lines that declare the circles. `everyone` and `elders` get none.
- A reason that says there's too little time counts from an empty stage. The photo might be quick
  enough straight after one with some of the same people, but there's no such place for it on the sheet.
- A photo is only left out if it fits nowhere in the final order without pushing another out.
- A line ends at any kind of line break, including a lone CR and a word processor's soft break.
- Byte-order marks at the start of any line are ignored, so files can be joined.
- Names match whatever their case, spacing or invisible characters, but accents count. Guests and
  circles can't share a name or have a comma in one, and two photos can't share a title.
- Names in calls and release times are in the guest list's order.
