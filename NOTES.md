# Notes

## Open questions
- May a resubmission that names a withdrawn *resubmission* still keep the load's first delivery out of a
  streak? It does, since that timber was sorted and rule 2 has to hold. It's the one case where a line
  that names a withdrawn entry reaches another entry, and README.md gives it as an exception.

## Rules that must always hold
1. A delivery is judged by the plan in force when its sampling began, even after a correction or
   another's withdrawal. For an early delivery, one that began before its takeover, that's always the
   old record's plan from then, so the supplied rules never change its verdict.
2. A rejected load that's sorted and resubmitted never counts toward a good streak, through any of its
   deliveries. That holds while any resubmission of it stands, whichever others are withdrawn.
3. Lighter inspection requires the full number of consecutive accepted deliveries for that mill and
   species.
4. The new rules accept no load on fewer boards than its plan asks for.
5. A worse verdict, with the other verdicts unchanged, never earns a mill lighter inspection. That
   goes for a resubmission's verdict too.
6. Every differing sample size is shown, with a history that really produces it and misjudges no
   load. That history is only called the shortest when no shorter one does, and no line can be dropped
   from it even if it's just the shortest found.
7. With the other verdicts unchanged, adding a resubmission to a history never leaves the mill at a
   lighter level, then or later.
8. A delivery's plan takes account of every result, correction and withdrawal, up to and including
   the instant that it begins, of the deliveries that began before that instant.
9. A takeover gives no lighter level that the full number of consecutive accepted deliveries hasn't
   earned, and a sorted load counts toward none, on either side of it.
10. "To reach" is exact: that many more accepted deliveries, none a resubmission, reach the level, and
    one fewer doesn't.
11. Once withdrawn, a delivery adds to no streak, ends none, and takes no place in the rejection
    window. The level is what it would be if that had never been entered, but for rules 1 and 2.
12. A withdrawal changes none of the old record's sizes or verdicts.
13. Names that differ only in the invisible characters below, or in the kind or length of a space, give
    the same levels, sizes and verdicts.
14. If the next delivery is measured to the largest size that "Next delivery" or "Until the takeover"
    asks for, it's never undecided.

## Other rules
- Deliveries are consecutive in the order that their sampling began. One that's still being sampled
  is undecided until it's measured or withdrawn, and till then no streak runs across it. It doesn't end
  light inspection.
- A short sample is undecided unless it already rejects. It ends a streak, but not light inspection,
  however many loads go undecided.
- A resubmission that's accepted or undecided takes no place in the rejection window, which reaches one
  delivery further back for each. That includes one that's still being sampled, and a resubmission of
  a resubmission. Every other delivery keeps its place unless it's withdrawn, even if it's undecided
  or later resubmitted. The old record gives each a place.
- A resubmission that fails is a rejection like any other, and takes its place in the window. The
  latest verdict decides, so a correction can give it a place or take that away.
- A load's first delivery stops counting toward a streak once its resubmission begins, even if a
  correction clears it or only the old record rejected it. That can take back light inspection, though
  the resubmission itself keeps the plan that was in force when it began. Once every resubmission of
  the load is withdrawn, including those that name another resubmission, the load never came back. Its
  first delivery then counts again, if it stands accepted.
- Loads accepted by the plan in force count toward the next streak, even if news of an earlier
  rejection came after them. So a mill can leave strict inspection without one strict sample.
- Rules whose stricter plan allows more defects are accepted, though worse timber can then end in
  lighter inspection, by changing the plans and so the verdicts of later loads.
- Events at the same instant, to the microsecond, happen in three groups, for both systems and in the
  shortest histories: results of samplings that began before that instant, then corrections and
  withdrawals of deliveries that began before it, then everything else. Within a group, the order of
  lines decides.
- Shortest histories are drawn from the recorded lines, and may show an older cause than the latest.
- Names of mills and species match whatever their case or surrounding spaces, but Å isn't A. U+00AD,
  U+200B to U+200D, U+2060 and U+FEFF are ignored, and then any run of white space counts as one space,
  so `Åsbysåg` isn't `Åsby såg`. A name with nothing else is blank, which makes a bad line. The report
  and the old record get the first spelling. Ids match exactly, and are unique in the whole history.
- A correction or a resubmission has to name a delivery that had been measured by then. A resubmission
  has to be from the same mill and species, but its original needn't be rejected, since the two
  systems may disagree on that. Either may name a withdrawn delivery.
- A withdrawal is a bad line unless its delivery had begun by then. So is the later of two withdrawals
  of one delivery. A withdrawn delivery's id stays taken, and a takeover may still name its mill.
- A withdrawn delivery keeps both its sizes and is still counted. Its new verdict is just `withdrawn`,
  whatever is measured or corrected later. A shortest history that has it has its withdrawal too, if
  that had happened by then, and counts that as a line.
- A takeover's names match as a delivery's do. It's a bad line if it has a species without a mill, if
  no one delivery in the file has all its names, or if an earlier takeover has the same names, or like
  it has none. One without names is valid even if there are no deliveries, and so is one that more
  specific takeovers leave nothing to cover.
- A delivery that begins at the very instant of its takeover isn't early. A resubmission goes by its
  own beginning.
- "Takeover at" gives what the first delivery to begin at that instant would get. Nothing later changes
  it, not even a resubmission that takes back the level. Its time is printed without the seconds.
- The next delivery is one that begins after every event of its mill and species, withdrawals included.
  So an event at the instant of the takeover, or later, leaves out "Until the takeover".
- "To reach" takes a load that's still being sampled as undecided, so it counts from after that load,
  unless it's withdrawn.
- "By the old plan" is only written in the table of deliveries, and not in shortest histories.
- The report groups no digits, as in "1200 boards".
- A line with any time outside the years 0000 to 9999, in UTC, is a bad line.
- One bad line stops the run before anything is printed.
- The old size is what the old record asked for when sampling began, even if it later judged by another.
- A delivery whose verdicts differ is listed even if its sizes don't, but gets no history and doesn't
  change the exit code.
