# timber

Decides how many boards to measure from each timber delivery, and shows where that differs from the
buyers' older supplier record, `legacy/supplier_record.py`. That Python module still grades the
boards: over 12% moisture is wet, and over 4 mm of warp in two metres is warped. This command takes
over the switching among light, normal and strict inspection. It replays a history through both, and
prints the level for each mill's next delivery, the differing sample sizes, and the shortest
histories that produce them.

    stet build
    tmp/main example/rules.json example/history.jsonl

The whole output is in `example/report.txt`. Here, the old record ignored a correction:

    Ekhult, birch: 3 deliveries
      Next delivery: normal inspection, 8 boards (old record: 13)
      Every sample size and verdict so far is the same.

      Old size 13, new size 8, for the next delivery.
      The shortest history has 3 lines:
        line 2   2026-11-02 10:00 UTC  B1  rejected
        line 9   2026-11-06 10:00 UTC  B3  rejected
        line 11  2026-11-09 14:00 UTC  B3  board 3 corrected to sound

It exits with 0 if every sample size is the same, 1 if any differs, and 2 for bad input or lost
output. Building needs Python 3.11 and a C compiler. Keep the folder `main.foreign` beside the program.

## The rules
The rules file gives each level a `sample_size` and its `defects_allowed`. `example/rules.json` has
the old record's own numbers. Each mill and species starts at normal inspection.

| From | To | After |
|-|-|-|
| normal | light | `accepted_for_light` accepted deliveries in a row |
| light | normal | one rejection |
| any level | strict | a rejection that makes `rejected_for_strict` in the last `rejection_window` deliveries |
| strict | normal | `accepted_to_leave_strict` accepted in a row, which don't also count toward light |

A load is judged by its first `sample_size` boards. If fewer were measured, and those don't reject
it, it's *undecided*, which ends a streak. A correction judges the load again by the plan that it
began with, and the level is worked out afresh for deliveries that begin after the correction.

## The history
Each line is a delivery or a correction, in any order. Boards are numbered from 1. A sorted load has
an id of its own, and names the rejected one in `resubmits`. Leave out `finished` and `boards` while
a load is still being sampled.

    {"type":"delivery","id":"B1","mill":"Ekhult","species":"birch","began":"2026-11-02T10:00:00+01:00","finished":"2026-11-02T11:00:00+01:00","boards":[{"moisture":15.2,"warp":1.0},{"moisture":9.4,"warp":6.5}]}
    {"type":"correction","delivery":"B1","at":"2026-11-02T15:00:00+01:00","board":1,"moisture":14.2,"warp":1.0}
    {"type":"delivery","id":"B1b","mill":"Ekhult","species":"birch","resubmits":"B1","began":"2026-11-03T08:00:00+01:00"}

## Shortest histories
Neighbouring deliveries that differ in the same way get one history, for the first of them. It's the
fewest earlier lines that, replayed alone up to that moment, give the same two sample sizes, with
each load getting the verdicts that it got when measured in the full replay.

The old record's counters are hidden, so the only way to be sure of the fewest is to try every
smaller choice. The command first drops lines until none can go, and then tries up to 5,000 smaller
choices, newest lines first. That's all of them if there are at most 12 earlier lines. If it runs
out of tries, it says "the shortest history *found*", and how far back it searched fully. `--tries N`
changes that number. By default, 2,000 deliveries take a few seconds, and 20,000 about half a minute.

## What's proved
These hold for any rules and any order of events, in the ledger of one mill and species:
- A delivery gets the level in force when its sampling begins, and is always judged by that plan.
- A load is accepted exactly when its whole sample was measured and has no more defects than allowed.
- A resubmitted load never adds to a streak.
- Inspection is only light if there's been a full streak since the last rejection, and an added
  delivery only ends strict inspection by completing a streak.
- A good run as long as both streaks together always leads to light inspection.
- The level always follows from the latest measurements, and a worse verdict, with the other
  verdicts unchanged, never makes it lighter.

It's also proved that grouping the sample sizes into differences misses none and makes none up.

The rest is only tested: reading the files, sorting events by time, mill and species, feeding them
to the ledger, just when rejections lead to strict inspection, the Python module, the search and the
report. The new rules are compared with a plain model, and the search with trying every choice. The
rules file, the history and the types of Python's answers are checked at run time.
