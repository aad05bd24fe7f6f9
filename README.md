# timber

Decides how many boards to measure from each timber delivery, and shows where that differs from the
buyers' older supplier record, `legacy/supplier_record.py`. That Python module still grades the
boards: over 12% moisture is wet, and over 4 mm of warp in two metres is warped. This command takes
over the switching among light, normal and strict inspection. It replays a history through both, and
prints the level for each mill's next delivery, the differing sample sizes, and the shortest
histories that produce them.

    stet build
    tmp/main example/rules.json example/history.jsonl

The whole output is in `example/report.txt`. Here, the old record ignored a correction:

    Ekhult, birch: 3 deliveries
      Next delivery: normal inspection, 8 boards (old record: 13)
      Every sample size and verdict so far is the same.

      Old size 13, new size 8, for the next delivery.
      The shortest history has 3 lines:
        line 2   2026-11-02 10:00 UTC  B1  rejected
        line 9   2026-11-06 10:00 UTC  B3  rejected
        line 11  2026-11-09 14:00 UTC  B3  board 3 corrected to sound

It exits with 0 if every sample size is the same, 1 if any differs, and 2 for bad input or lost
output. Building needs Python 3.11 and a C compiler. Keep the folder `main.foreign` beside the program.

## The rules
The rules file gives each level a `sample_size` and its `defects_allowed`. `example/rules.json` has
the old record's own numbers. Each mill and species starts at normal inspection.

| From | To | After |
|-|-|-|
| normal | light | `accepted_for_light` accepted deliveries in a row |
| light | normal | one rejection |
| any level | strict | a rejection that makes `rejected_for_strict` in the last `rejection_window` deliveries |
| strict | normal | `accepted_to_leave_strict` accepted in a row, which don't also count toward light |

A resubmission that's accepted or undecided takes no place in the rejection window, which reaches one
delivery further back for each. Its latest verdict decides that. In the old record every lot takes a
place, so the two can differ here.

A load is judged by its first `sample_size` boards. If fewer were measured, and those don't reject
it, it's *undecided*, which ends a streak. A correction judges the load again by the plan that it
began with, and the level is worked out afresh for deliveries that begin after the correction.

## The history
Each line is a delivery, a correction, a withdrawal or a takeover, in any order. Boards are numbered
from 1. Times have to be in the years 0000 to 9999, in UTC. Names of mills and species match whatever
their case, the kind or length of their spaces, and the invisible characters that NOTES.md lists.
A sorted load has an id of its own, and names the rejected one in `resubmits`. Leave out
`finished` and `boards` while a load is still being sampled.

    {"type":"delivery","id":"B1","mill":"Ekhult","species":"birch","began":"2026-11-02T10:00:00+01:00","finished":"2026-11-02T11:00:00+01:00","boards":[{"moisture":15.2,"warp":1.0},{"moisture":9.4,"warp":6.5}]}
    {"type":"correction","delivery":"B1","at":"2026-11-02T15:00:00+01:00","board":1,"moisture":14.2,"warp":1.0}
    {"type":"delivery","id":"B1b","mill":"Ekhult","species":"birch","resubmits":"B1","began":"2026-11-03T08:00:00+01:00"}

Events at one instant happen in three groups, for both systems and in the shortest histories:
1. results of samplings that began before that instant
2. corrections and withdrawals of deliveries that began before that instant
3. everything else.

So a load that begins at 09:00 gets its plan after an earlier load's rejection at 09:00, and may
resubmit that load. Within a group, the input can't settle what came first, so the order of lines
still decides. That can matter for samplings that begin at the same instant, even those that also
finish then, for two corrections to one board, and in the old record for two results.

## Withdrawing a delivery
If a load was entered twice, or under the wrong mill, add a line that takes the entry back:

    cp example/history.jsonl tmp/record.jsonl
    echo '{"type":"withdrawal","delivery":"B1","at":"2026-11-09T09:00:00+01:00"}' >> tmp/record.jsonl
    tmp/main example/rules.json tmp/record.jsonl

From then on, the level is what it would be if that delivery had never been entered, which may be
lighter or stricter. Deliveries that had already begun keep their plans, and so their verdicts. The
old record can't withdraw a lot, so it's never told.

      Delivery  Old size  New size  Old verdict  New verdict
      B1               8         8  rejected     withdrawn

      Old size 13, new size 8, for the next delivery.
      The shortest history has 4 lines:
        line 2   2026-11-02 10:00 UTC  B1  rejected
        line 9   2026-11-06 10:00 UTC  B3  rejected
        line 14  2026-11-09 08:00 UTC  B1  withdrawn
        line 11  2026-11-09 14:00 UTC  B3  board 3 corrected to sound

Any delivery that has begun can be withdrawn, once, even if it's early or still being sampled. It keeps
both its sizes and is still counted. Its later result and corrections reach the old record, but under
the new rules it stays withdrawn.

Once all of a load's resubmissions are withdrawn, its first delivery can count toward a streak again.
A resubmission itself never counts, even if the delivery that it names is withdrawn.

Corrections and resubmissions of a withdrawn entry never reach another entry, even one for the same
load. Enter them again, naming the entry that stands. The one exception is for a withdrawn entry that
is itself a resubmission: a resubmission of that still keeps the load's first delivery out of a streak.

## Moving a load to the right mill
Withdraw it, and **enter it under a new id, with the withdrawal's time as both `began` and `finished`.**
This moves the example's O1 from Ekhult to Åsby såg:

    {"type":"withdrawal","delivery":"O1","at":"2026-11-12T09:00:00+01:00"}
    {"type":"delivery","id":"O1m","mill":"Åsby såg","species":"oak","began":"2026-11-12T09:00:00+01:00","finished":"2026-11-12T09:00:00+01:00","boards":[{"moisture":7.3,"warp":0.8},{"moisture":9.9,"warp":2.1},{"moisture":10.4,"warp":3.3},{"moisture":8.0,"warp":0.2},{"moisture":11.2,"warp":0.2},{"moisture":10.9,"warp":0.6},{"moisture":10.6,"warp":2.8},{"moisture":11.0,"warp":2.0}]}

The load then counts from when it was moved. It's judged by the right mill's plan at that time, so it
can be undecided if that asks for more boards than were measured. Loads that had already begun keep
their sizes and their new verdicts.

Don't give it its true times. The file can't tell when a line was written, so the load would count as
if it had always been there, and could change the plans and verdicts of the loads after it, with no
warning. Say that Ekhult has four good loads, and then L, rejected for boards 6 to 8. If a fifth good
load is entered with times before L's, then L is accepted on five boards, and Ekhult is light. Moved
by the rule above, it leaves L rejected and Ekhult normal.

## Taking over a real record
Past loads were measured by the old record's sizes. Where the supplied rules ask for more, those loads
would be undecided, and could keep a good mill at strict inspection. So add a line that says when the
inspectors start to follow the supplied plans:

    cp example/history.jsonl tmp/record.jsonl
    echo '{"type":"takeover","at":"2026-11-10T00:00:00+01:00"}' >> tmp/record.jsonl
    tmp/main example/rules.json tmp/record.jsonl

That covers every mill. With `"mill"` it covers one, and with `"species"` as well, one species from that
mill. The most specific line applies, whatever its time, so mills can be taken over one at a time.

    {"type":"takeover","mill":"Ekhult","species":"oak","at":"2026-12-01T00:00:00+01:00"}

A delivery is *early* if its sampling began before its takeover. It's judged by the plan that the old
record had when it began, also after a correction, and is undecided if it's short of that plan and
doesn't already reject. The supplied rules switch on all the verdicts, from the first delivery on, so
streaks and the rejection window carry across. The old record's level and counters aren't inherited.

    Åsby såg, pine: 8 deliveries
      Next delivery: light inspection, 5 boards (old record: 5)
      Takeover at 2026-11-09 23:00 UTC, after 6 deliveries: normal inspection, 8 boards (old record: 5)

    Ekhult, birch: 3 deliveries
      Next delivery: normal inspection, 8 boards (old record: 13)
      Until the takeover, measure 13 boards by the old plan
      To reach light inspection: 3 more accepted in a row
      Takeover at 2026-11-09 23:00 UTC, after 3 deliveries: normal inspection, 8 boards (old record: 13)

"Until the takeover" is there when the takeover is later than every event of that mill and species, and
the old record's next size is the larger. A load that begins before the takeover needs that many boards.

"Takeover at" counts the early deliveries, and gives what the first delivery to begin at that instant
would get. "To reach" counts on from the end of the history, and is left out at light. An early
delivery's new verdict ends in `by the old plan`, unless it's `withdrawn`. Its "New size" is still what
the supplied rules would have asked for, so it can differ, and make the exit code 1.

## Shortest histories
Neighbouring deliveries that differ in the same way get one history, for the first of them. It's the
fewest earlier lines that, replayed alone up to that moment, give the same two sample sizes, with
each load judged as it was in the full replay, both when it was measured and at that moment, and
with no resubmitted load adding to a streak. A delivery that had been withdrawn by then comes with
its withdrawal. The history may show an older cause of the same two sizes, and not the latest one.
A takeover stays in force, though it's neither shown nor counted, so early deliveries get their plans
from the old record's replay of the short history.

The old record's counters are hidden, so the only way to be sure of the fewest is to try every
smaller choice. The command first drops lines until none can go, and then tries up to 5,000 smaller
choices, newest lines first. That's all of them if there are at most 12 earlier lines. If it runs
out of tries, it says "the shortest history *found*", and how far back it searched fully. `--tries N`
changes that number. Even with `--tries 0`, no line can be dropped from a history.

By default, most differences take under half a second. Under the example's rules, that's a few seconds
for 2,000 deliveries, and 30 to 90 for 20,000, even if they're all from one mill and corrections come
months late. With `--tries 0`, 20,000 take about 10 seconds. These records remain slow:
- **Rules that differ more from the old record's** give more differences, and can take ten times as
  long or more, unless you lower `--tries`.
- **A record that's all early** needs the old record more often, and takes about four times as long.
- **Thousands of deliveries of one mill and species, in either of those cases,** can have differences
  that take several seconds each, which fewer tries don't cure. With 20,000 and `--tries 0`, it took
  about 45 seconds in all, both when all were early and when the rules allowed two defects.
- **With a try for each earlier line** of a mill and species, the command takes a slower way to its
  first history. By default that's the first 5,000 lines, where a difference can take several seconds.
  So raising `--tries` on one mill's long record can add minutes.

## What's proved
The proofs hold for any rules and any history of one mill and species. They begin once the lines have
been read, graded, matched to their deliveries and sorted, and end before the report is written. They
don't rule out a panic.

**The new sample sizes, verdicts and next level** (`src/replay.stet`, against `src/proofs/hindsight.stet` and
`src/proofs/levels.stet`):
- A delivery's new size is from the supplied plan in force when its sampling begins. Unless it's early
  or withdrawn, it's always judged by that plan, on its latest grades.
- That plan takes account of every result, correction and withdrawal, up to and including that instant,
  of the deliveries that began before it. This rests on the order of the events, which is checked on
  every call that adds one (`src/supply.stet`).
- Unless it's withdrawn, a load is accepted exactly when its whole sample was measured and has no more
  defects than allowed.
- The level is always exactly what the table above gives for the latest verdicts. Deliveries count in
  the order that they began, whenever their verdicts came.
- A resubmission never adds to a streak. From when it begins until it's withdrawn, nor does any earlier
  delivery that it goes back to, even through a withdrawn one. If these are accepted, they don't end
  a streak either.
- A resubmission only takes a place in the rejection window while it stands rejected. Every other
  delivery takes one, unless it's withdrawn.
- Inspection is only light if there's been a full streak since the last rejection. Leaving strict takes
  a full streak too, unless a correction or a withdrawal removes its cause.
- A good run as long as both streaks together always leads to light inspection.

**Takeovers.** Choosing the takeover that applies is only tested, and so is asking the old record for
its sizes and the defects that it allows. Given those:
- Just the deliveries that began before the takeover get an old plan, which has their old size. Unless
  they're withdrawn, they're always judged by it, on their latest grades. The supplied rules never
  change their verdicts.
- On either side of a takeover, a lighter level takes a full streak, with no sorted load counted in it.
- "To reach" is exact. By the table above, that many more accepted deliveries, none a resubmission,
  reach the next lighter level, and any fewer leave the level as it is.
- The level and new size at the takeover follow from just what had happened to the early deliveries, up
  to and including that instant.
- If a delivery could begin after every event and still be early, the size chosen for "Until the
  takeover", or the new size if there's none, is at least the old record's next size. That a load
  measured as the report asks is never undecided is only tested.

**Withdrawals** (`src/proofs/withdrawals.stet`). That they change none of the old record's sizes or verdicts is
only tested. Under the new rules:
- A delivery is withdrawn from its withdrawal on, whatever else happens to it, and never before.
- It then adds to no streak, ends none, and takes no place in the rejection window.
- The level and "To reach" are what they'd be if it had never been entered, with two limits. Other
  deliveries keep their verdicts, even those that it put under a lighter or stricter plan. And its own
  resubmissions remain resubmissions, so they add to no streak.

**Neither sorting nor worse timber earns lighter inspection,** within these limits (`src/proofs/fairness.stet`):
- With the other verdicts unchanged, adding a resubmission never makes the level lighter, then or
  later, whatever its own verdict.
- With the other verdicts unchanged, a worse verdict never makes the level lighter, even if it's a
  resubmission's. Rejected is worse than undecided, which is worse than accepted.
- A correction that finds a defect never lightens the level in force.
- If no stricter plan allows more defects than a lighter one, as in the example, then more defects
  anywhere in a history never lead to a lighter level at any later time. Under other rules they can.
  With a takeover, this assumes that the old record gives worse timber no easier plans, which is only
  tested.

**The differences and the shortest histories:**
- The sizes that are compared are the two replays' own. Grouping them into differences misses none,
  makes none up and counts none twice.
- The search puts choices of lines to a trial, which replays them alone. The history that it returns
  passed that trial, and failed it without any one of its lines. Every shorter choice among the lines
  that it "searched fully" failed too. The trial itself is only tested, so it isn't proved that a
  history produces its difference, or is the shortest that does. How far the search gets with its
  tries, and how fast, is only tested too.

## What's only tested
That leaves reading the files, matching names and ids, sorting the events, the Python module and its
replay, the search's trials, the report and the exit code. Besides examples, the tests draw rules and
histories with several mills and species, ties, time zones, unfinished loads, withdrawals, and defects
and corrections on any board. On those they check that:
- both replays and the printed report agree with a plain model, `src/model.tests`, with takeovers and
  without
- mills and species don't affect each other, and the order of lines only matters within one of an
  instant's three groups
- withdrawals change none of the old record's sizes or verdicts, and where all levels have one plan,
  give the same level as a file without those deliveries
- names that differ only in spaces or invisible characters give the same decisions
- a next delivery that's measured to the largest size that the report asks for is never undecided
- a load that's moved in by the rule above changes no size or new verdict of those that had begun
- each history produces its difference, whether for a past delivery or the next, that no line can be
  dropped from it, and that in records of ten lines no fewer do, with a takeover and without

The rules file, the history and the types of Python's answers are checked at run time. So is that
events reach the replay in time order, with earlier deliveries' results, corrections and withdrawals
ahead of any sampling that begins at the same instant, and with each load withdrawn at most once, and
measured at most once, before any correction.
