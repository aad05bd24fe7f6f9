# Notes

## Open questions for the owner
1. **What should a delivery count as when the new plan wants more boards than were measured?**
   Here it's *undecided*, unless the boards that were measured already reject it. It ends a good
   streak, but isn't a rejection. So where inspectors stopped at the old record's smaller sample, a
   mill can't earn lighter inspection in the replay, and the difference lasts. Nor does it end
   light inspection, however many loads go undecided. The alternative is a return to normal.
2. **Does a resubmitted load that fails again count against the mill?** The spec only says that it
   never counts toward a good streak. Here it's a rejection like any other, which is the safer reading.
3. **After a correction takes a streak away, do the deliveries that were sampled lightly meanwhile
   count toward the next streak?** Here they do, since each was accepted by the plan in force. The same
   goes for loads accepted before a slow sampling ends in rejection. So a mill can earn its way out of
   strict inspection without one strict sample. The alternative is to count from when the news came.
4. **Should the shortest histories be real ones?** Here they're drawn from the recorded lines, and not
   invented. In a long record the search can't try every choice, and the report then says so. Since
   any lines may be left out, a history can show an older rejection that the mill has since made up
   for, and not the latest cause. The alternative is an unbroken stretch of lines, which is longer.
5. **Should rules be refused if a stricter plan allows more defects than a lighter one?** Then worse
   timber can pay off. Say that light allows no defect, normal allows one, and two in a row
   earn light. Loads with 0, 0, 1 and 0 defects then end at normal, but 0, 2, 1 and 0 end at light, since
   the rejection spared the third load the light plan. Here such rules are accepted, since ordinary
   sampling tables look like that, and the spec has each load judged by the plan in force.
6. **Should a load's first delivery count after all, if it shouldn't have been rejected?** A correction
   may clear it, or only the old record may have rejected it. Here it stops counting once the load is
   resubmitted, since the spec says never. That can take back light inspection, though the resubmission
   itself keeps the plan that was in force when it began.
7. **Should an accepted resubmission, or an undecided load, take a place in the rejection window?**
   Here it does, as in the old record, and that can help a mill. Under the example's rules, a rejection,
   three good loads and a rejection lead to strict. Resubmit the first load in between, and the mill
   stays at normal. The spec only speaks of streaks. Passing over such loads would be stricter.
8. **If sampling begins at the very instant of another load's verdict, which comes first?** Here the
   earlier line does. So with rounded times, a file that's newest first can give other sample sizes, or
   be refused for naming a load too soon. The alternative is that the verdict always comes first.

## Rules that must always hold
1. A delivery is judged by the plan in force when its sampling began, even after a correction.
2. A rejected load that's sorted and resubmitted never counts toward a good streak, through any of its
   deliveries.
3. Lighter inspection requires the full number of consecutive accepted deliveries for that mill and
   species.
4. The new rules accept no load on fewer boards than its plan asks for.
5. A worse verdict, with the other verdicts unchanged, never earns a mill lighter inspection.
6. Every differing sample size is shown, with a history that really produces it and misjudges no
   load. That history is only called the shortest when no shorter one does.

## Other rules
- Deliveries are consecutive in the order that their sampling began. One that's still being sampled
  is undecided until it's measured, so no streak runs across it. It doesn't end light inspection.
- Events at the same instant, to the microsecond, happen in the order of their lines.
- Names of mills and species match whatever their case or surrounding spaces, but Å isn't A. The old
  record is given the first spelling. Ids match exactly, and are unique in the whole history.
- A correction or a resubmission has to name a delivery that had been measured by then. A resubmission
  has to be from the same mill and species, but its original needn't be rejected, since the two
  systems may disagree on that.
- One bad line stops the run before anything is printed.
- The old size is what the old record asked for when sampling began, even if it later judged by another.
- A delivery whose verdicts differ is listed even if its sizes don't, but gets no history and doesn't
  change the exit code.
