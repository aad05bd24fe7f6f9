# timber

This command tells a furniture maker's buyers how many boards to measure from each sawmill's next
delivery. A mill whose timber has been good gets light inspection, and one whose timber has been too wet
or warped gets strict inspection. The rest get normal inspection. Each species is counted separately.

Until now that was decided by the *old record*, which is the buyers' older Python module,
`legacy/supplier_record.py`. The command replaces its switching with rules that you supply. It replays
your history of deliveries through both, and shows where their sample sizes differ, and why. The old
record still grades the boards: over 12% moisture is wet, and over 4 mm of warp in two metres is warped.

## Running it
Building needs Python 3.11 and a C compiler. Keep the folder `main.foreign` beside the program.

    stet build
    tmp/main example/rules.json example/history.jsonl

The whole output is in `example/report.txt`. In this part, the old record ignored a correction:

    Ekhult, birch: 3 deliveries
      Next delivery: normal inspection, 8 boards (old record: 13)
      Every sample size and verdict so far is the same.

      Old size 13, new size 8, for the next delivery.
      The shortest history has 3 lines:
        line 2   2026-11-02 10:00 UTC  B1  rejected
        line 9   2026-11-06 10:00 UTC  B3  rejected
        line 11  2026-11-09 14:00 UTC  B3  board 3 corrected to sound

"Next delivery" says how many boards to measure. A *shortest history* is the fewest of your lines that
give the same difference. The command exits with 0 if every sample size is the same, 1 if any differs,
and 2 for bad input or lost output.

## The rules file
This is `example/rules.json`, which has the old record's own numbers:

    {
      "light": { "sample_size": 5, "defects_allowed": 1 },
      "normal": { "sample_size": 8, "defects_allowed": 1 },
      "strict": { "sample_size": 13, "defects_allowed": 1 },
      "accepted_for_light": 5,
      "accepted_to_leave_strict": 3,
      "rejected_for_strict": 2,
      "rejection_window": 5
    }

Each level has a *plan*, which says how many boards to measure, and how many of them may be wet or
warped. A delivery is judged on its first boards, by the plan in force when its sampling began. It's
*rejected* if they have too many defects. Otherwise it's *accepted* if the whole sample was measured,
and *undecided* if not. A stricter plan can't have a smaller sample.

A *streak* is a run of accepted deliveries, in the order that their sampling began. A rejected or
undecided one ends it. The *rejection window* is the last `rejection_window` deliveries. Each mill and
species starts at normal inspection, and switches like this:

| From | To | After |
|-|-|-|
| normal | light | a streak of `accepted_for_light` |
| light | normal | one rejection |
| any level | strict | a rejection that makes `rejected_for_strict` in the window |
| strict | normal | a streak of `accepted_to_leave_strict`, which doesn't also count toward light |

## The history file
Each line is a delivery, a correction, a withdrawal or a takeover, in any order. Here a load is
rejected, has one reading corrected, and is then resubmitted:

    {"type":"delivery","id":"B1","mill":"Ekhult","species":"birch","began":"2026-11-02T10:00:00+01:00","finished":"2026-11-02T11:00:00+01:00","boards":[{"moisture":15.2,"warp":1.0},{"moisture":9.4,"warp":6.5}]}
    {"type":"correction","delivery":"B1","at":"2026-11-02T15:00:00+01:00","board":1,"moisture":14.2,"warp":1.0}
    {"type":"delivery","id":"B1b","mill":"Ekhult","species":"birch","resubmits":"B1","began":"2026-11-03T08:00:00+01:00"}

- Leave out `finished` and `boards` while a delivery is still being sampled.
- A *correction* replaces the readings of one board, counting from 1. The delivery is judged again by
  the plan that it began with, and the level is worked out afresh for those that begin afterwards.
- A *resubmission* is a rejected load that has been sorted and delivered again. It has an id of its own,
  and the report shows it as `B1b (B1 sorted)`. No delivery of such a load adds to a streak.
- Names of mills and species match whatever their case, their spacing, and the invisible characters
  that NOTES.md lists. Times have to be in the years 0000 to 9999, in UTC.

### Taking over from the old record
Past deliveries were measured by the old record's sizes. Where your rules ask for more, they would be
undecided, and could keep a good mill at strict inspection. So add a *takeover*, which says when the
inspectors start to follow your plans:

    cp example/history.jsonl tmp/record.jsonl
    echo '{"type":"takeover","at":"2026-11-10T00:00:00+01:00"}' >> tmp/record.jsonl
    tmp/main example/rules.json tmp/record.jsonl

A delivery is *early* if its sampling began before its takeover, and is then always judged by the plan
that the old record had when it began. Your rules switch on all the verdicts from the first delivery
on, and inherit no level or counter from the old record. The report gains up to three lines:

    Ekhult, birch: 3 deliveries
      Next delivery: normal inspection, 8 boards (old record: 13)
      Until the takeover, measure 13 boards by the old plan
      To reach light inspection: 3 more accepted in a row
      Takeover at 2026-11-09 23:00 UTC, after 3 deliveries: normal inspection, 8 boards (old record: 13)

- "Until the takeover" is there if the takeover is later than every event of that mill and species, and
  the old record's next size is the larger. An early delivery needs that many boards.
- "To reach" counts on from the end of the history, and is left out at light inspection.
- "Takeover at" counts the early deliveries, and gives what the first to begin at that instant would get.

That takeover covers every mill. With `mill` it covers one, and with `species` as well, one species from
that mill. The most specific one applies, whatever its time.

    {"type":"takeover","mill":"Ekhult","species":"oak","at":"2026-12-01T00:00:00+01:00"}

### Withdrawing a delivery
If a delivery was entered twice, or under the wrong mill, add a *withdrawal*:

    cp example/history.jsonl tmp/record.jsonl
    echo '{"type":"withdrawal","delivery":"B1","at":"2026-11-09T09:00:00+01:00"}' >> tmp/record.jsonl
    tmp/main example/rules.json tmp/record.jsonl

From then on, the level is what it would be if that delivery had never been entered, which may be
lighter or stricter. But deliveries that had already begun keep their plans, and so their verdicts. The
old record is never told, since it can't withdraw anything.

      Delivery  Old size  New size  Old verdict  New verdict
      B1               8         8  rejected     withdrawn

      Old size 13, new size 8, for the next delivery.
      The shortest history has 4 lines:
        line 2   2026-11-02 10:00 UTC  B1  rejected
        line 9   2026-11-06 10:00 UTC  B3  rejected
        line 14  2026-11-09 08:00 UTC  B1  withdrawn
        line 11  2026-11-09 14:00 UTC  B3  board 3 corrected to sound

### Moving a load to the right mill
Withdraw it, and **enter it under a new id, with the withdrawal's time as both `began` and `finished`.**
This moves the example's O1 from Ekhult to Åsby såg:

    {"type":"withdrawal","delivery":"O1","at":"2026-11-12T09:00:00+01:00"}
    {"type":"delivery","id":"O1m","mill":"Åsby såg","species":"oak","began":"2026-11-12T09:00:00+01:00","finished":"2026-11-12T09:00:00+01:00","boards":[{"moisture":7.3,"warp":0.8},{"moisture":9.9,"warp":2.1},{"moisture":10.4,"warp":3.3},{"moisture":8.0,"warp":0.2},{"moisture":11.2,"warp":0.2},{"moisture":10.9,"warp":0.6},{"moisture":10.6,"warp":2.8},{"moisture":11.0,"warp":2.0}]}

The load then counts from when it was moved, and those that had begun keep their sizes and new
verdicts. It's judged by the right mill's plan at that time, so it's undecided if that needs more boards.

Don't give it its true times. The file can't tell when a line was written, so the load would count as
if it had always been there. With no warning, it could complete an old streak, and so turn a later
delivery's rejection into an acceptance on a light sample.

## What's proved
The proofs hold for any rules, and any history of one mill and species. They begin once the lines have
been read, graded, matched to their deliveries and put in order, and end before the report is written.
They don't rule out a panic.

**Sizes, verdicts and levels** (`src/replay.stet`, against `src/proofs/hindsight.stet` and `levels.stet`):
- A delivery's new size is from the plan in force when its sampling begins. Unless it's early or
  withdrawn, it's always judged by that plan, on its latest readings.
- That plan takes account of all that had happened, up to and including that instant, to deliveries that
  began before it. This rests on the order of events, which is checked on every call that adds one.
- The level is always exactly what the table above gives for the latest verdicts.
- Inspection is only light after a full streak since the last rejection. Leaving strict takes a full
  streak too, unless a correction or a withdrawal removes its cause. Both streaks in a row always lead
  to light (`src/proofs/streaks.stet`).
- A resubmission never adds to a streak, and while it stands, nor does any earlier delivery of its load.

**Takeovers** (`src/proofs/takeovers.stet` and `src/comparison.stet`). Choosing the takeover that applies
is only tested, and so is asking the old record for its plans. Given those:
- Just the early deliveries are judged by an old plan, and your rules never change their verdicts.
- On either side of a takeover, a lighter level takes a full streak.
- "To reach" is exact, and the level and new size at the takeover follow from just what had happened to
  the early deliveries by then.
- If the next delivery can still be early, the size chosen for "Until the takeover", or else the new
  size, is at least the old record's.

**Withdrawals** (`src/proofs/withdrawals.stet`). A delivery is withdrawn from its withdrawal on, and never
before. The level and "To reach" are then as if it had never been entered, except that other deliveries
keep their verdicts, and its own resubmissions still add to no streak.

**Neither resubmitting nor worse timber earns lighter inspection** (`src/proofs/fairness.stet`):
- With the other verdicts unchanged, neither an added resubmission nor a worse verdict ever makes the
  level lighter. Rejected is worse than undecided, which is worse than accepted.
- A correction that finds a defect never lightens the level in force.
- More defects never lead to a lighter level later, if no stricter plan allows more defects than a
  lighter one. Rules where one does are accepted, and under those they can. With a takeover, this assumes
  that the old record gives worse timber no easier plans, which is only tested.

**Differences** (`src/comparison.stet` and `src/shortest.stet`). None between the two replays' sizes is
missed, made up or counted twice. A shortest history passed the trial that replays it alone, and failed
without any one of its lines, as did every shorter choice among the lines "searched fully". The trial
itself is only tested, so it isn't proved that a history produces its difference, or is the shortest.

## What's only tested
Reading the files, matching names and ids, ordering the events, the old record, the trial, the search's
reach and speed, the report and the exit code are only tested. Besides examples, the tests draw random
rules and histories, and check that:
- both replays and the printed report agree with a plain model, `src/model.tests`
- mills and species don't affect each other, and nor does the spacing of names change a decision
- the order of lines only matters as "Events at one instant" says
- withdrawals change none of the old record's sizes or verdicts
- a next delivery that's measured to the largest size that the report asks for is never undecided
- a load that's moved as above changes no size or new verdict of those that had begun
- each history produces its difference and has no line to spare, and in records of ten lines, that no
  fewer lines do.

The two files, and the types of Python's answers, are checked on every run. So is that no delivery is
measured or withdrawn twice, or corrected before it's measured.

## Fine points
NOTES.md has the rest, such as what makes a line bad.

**Resubmissions.** A resubmitted load's accepted deliveries neither add to a streak nor end it. A
resubmission only takes a place in the rejection window while its latest verdict is a rejection.
Otherwise the window reaches one delivery further back. Every other delivery takes a place unless it's
withdrawn, and in the old record they all do.

**Withdrawals.** Any delivery that has begun can be withdrawn, once. It keeps both its sizes and is still
counted. Its later result and corrections reach the old record, but under your rules it stays withdrawn.
Once all of a load's resubmissions are withdrawn, its first delivery can count toward a streak again.

Corrections and resubmissions of a withdrawn delivery never reach another, even one for the same load,
so enter them again for the one that stands. The one exception is a resubmission of a withdrawn
resubmission, which still keeps the load's first delivery out of a streak, since that timber was sorted.

**Early deliveries.** Their new verdicts end in `by the old plan`, unless they're withdrawn. Their "New
size" is still what your rules would have asked for, so it can differ, and make the exit code 1.

**Events at one instant** happen in three groups, for both systems and in the shortest histories:
1. results of samplings that began before that instant
2. corrections and withdrawals of deliveries that began before that instant
3. everything else.

So a delivery that begins at 09:00 gets its plan after another's rejection at 09:00, and may resubmit
that load. Within a group, the order of lines decides. That can matter for samplings that begin
together, for two corrections to one board, and in the old record for two results.

**Shortest histories.** Neighbouring deliveries that differ in the same way get one history, for the
first of them. Replayed alone up to that moment, its lines give the same two sizes. Each delivery is
judged as it really was, both when it was measured and at that moment, and no resubmitted load adds to a
streak. One that had been withdrawn comes with its withdrawal, which counts as a line. A takeover stays
in force but isn't shown, so early deliveries get their plans from the old record's replay of the short
history. A history may show an older cause of the two sizes than the latest.

The old record's counters are hidden, so the only way to be sure of the fewest lines is to try every
smaller choice. The command drops lines until none can go, and then tries up to 5,000 smaller choices,
newest lines first, which covers 12 earlier lines. `--tries N` changes that number. If the tries run
out, it says "the shortest history *found*", and how far back it searched fully.

**Speed.** Most differences take under half a second. Under the example's rules, that's a few seconds for
2,000 deliveries, and 30 to 90 for 20,000, even if they're all from one mill and corrections come months
late. With `--tries 0`, 20,000 take about 10 seconds. These records are slower:
- Rules that differ more from the old record's give more differences, and can take ten times as long or
  more, unless you lower `--tries`.
- A record that's all early takes about four times as long.
- In either case, with thousands of deliveries of one mill and species, a difference can take several
  seconds, which fewer tries don't cure. With 20,000 and `--tries 0`, that came to about 45 seconds.
- While there's a try for each earlier line of a mill and species, which by default is for its first
  5,000, the search takes a slower way, and a difference can take several seconds. So raising `--tries`
  on one mill's long record can add minutes.
