# Notes

## Open questions
- **Which photo gives way when they can't all fit?** The spec doesn't say. The program schedules as
  many as it can, and between equal numbers it favors those that are listed first. So one long photo
  may be left out for the sake of two short ones, even if it's listed first.
- **Can photos without the couple go on during an outfit change?** For now they can't. The stage is
  cleared, and nothing is taken until the change is over.
- **What if a guest is both included and excluded?** Exclusion wins, even over a guest who is
  included by name, since putting someone in a photo that they were barred from does more harm.

## Rules that must always hold
1. Every photo that we asked for is on the sheet exactly once, or is listed as unscheduled with a
   reason.
2. Nobody is called before they arrive or after they leave.
3. The couple never go back to an earlier outfit, and each photo is in the outfit that we asked for.
4. If everyone follows the step-in and step-out calls, each photo has exactly the people that we
   asked for.
5. Nobody is released while a photo still needs them.
6. A mistyped name is reported, and never quietly changes who is in a photo.
