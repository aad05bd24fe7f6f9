# Notes

## Rules that must always hold
1. A delivery is judged by the plan in force when its sampling began, even after a correction or
   another's withdrawal. That plan takes account of every result, correction and withdrawal, up to and
   including that instant, of the deliveries that began before it. An early delivery is always judged
   by the old record's plan from then, so the supplied rules never change its verdict.
2. Lighter inspection requires the full number of consecutive accepted deliveries for that mill and
   species, on either side of a takeover. While any resubmission of a load stands, none of that load's
   deliveries counts toward the number, whichever others are withdrawn.
3. The new rules accept no load on fewer boards than its plan asks for.
4. With the other verdicts unchanged, neither a worse verdict nor an added resubmission ever leaves a
   mill at a lighter level, then or later. That goes for a resubmission's verdict too.
5. Once withdrawn, a delivery adds to no streak, ends none, and takes no place in the rejection
   window. The level is what it would be if that had never been entered, but for rules 1 and 2. The
   withdrawal changes none of the old record's sizes or verdicts.
6. Names that differ only in the invisible characters below, or in the kind or length of a space, give
   the same levels, sizes and verdicts.
7. Every differing sample size is shown, with a history that really produces it and misjudges no
   load. That history is only called the shortest when no shorter one does, and no line can be dropped
   from it even if it's just the shortest found.
8. "To reach" is exact: that many more accepted deliveries, none a resubmission, reach the level, and
   one fewer doesn't.
9. If the next delivery is measured to the largest size that "Next delivery" or "Until the takeover"
   asks for, it's never undecided.

## Other rules

### Switching
- A delivery that's still being sampled is undecided until it's measured or withdrawn, so no streak
  runs across it, and "To reach" counts from after it.
- Undecided deliveries don't end light inspection, however many there are.
- A load's first delivery stops counting toward a streak once its resubmission begins, even if a
  correction clears it or only the old record rejected it. That can take back light inspection, though
  the resubmission itself keeps the plan that was in force when it began.
- Loads accepted by the plan in force count toward the next streak, even if news of an earlier
  rejection came after them. So a mill can leave strict inspection without one strict sample.
- Whether a resubmission is early goes by its own beginning.

### Reading the history
- One bad line stops the run before anything is printed.
- Times are compared to the microsecond.
- In names, U+00AD, U+200B to U+200D, U+2060 and U+FEFF are ignored. Then surrounding spaces are
  dropped, and any other run of white space counts as one space. So `Åsbysåg` isn't `Åsby såg`, and
  nor is Å the same as A. A name with nothing else is blank, which makes a bad line. The report and
  the old record get the first spelling.
- Ids match exactly, and are unique in the whole history. A withdrawn delivery's id stays taken.
- A correction or a resubmission has to name a delivery that had been measured by then, and may name a
  withdrawn one. A resubmission has to be from the same mill and species, but its original needn't be
  rejected, since the two systems may disagree on that.
- Of two withdrawals of one delivery, the one that happens later is the bad line.
- A takeover's names match as a delivery's do. It's a bad line if it has a species without a mill, if
  no one delivery in the file, withdrawn or not, has all its names, or if an earlier takeover has the
  same names, or like it has none. One without names is valid even if there are no deliveries, and so
  is one that more specific takeovers leave nothing to cover.

### The report
- The old size is what the old record asked for when sampling began, even if it later judged by another.
- A delivery whose verdicts differ is listed even if its sizes don't, but gets no history and doesn't
  change the exit code.
- The next delivery is one that begins after every event of its mill and species, withdrawals included.
  So an event at the instant of the takeover, or later, leaves out "Until the takeover".
- Nothing after a takeover changes its "Takeover at" line, not even a resubmission that takes back the
  level. Its time is printed without the seconds.
- "By the old plan" is only written in the table of deliveries, and not in shortest histories.
- No digits are grouped, as in "1200 boards".
