# Reviews

## 2027-01-08, after withdrawals (44049cf)
**No bug found.**

### Tried, on the built program
- The 16 given examples and the ticket's 8 cases. All match.
- 6,000 drawn histories of one mill, 25 to a file, against a model written for this review. They had
  drawn rules, shuffled lines, ties, time zones, short and unfinished samples, corrections, chains of
  resubmissions, withdrawals and takeovers. Every level, row, count and exit code agreed. All 6,217
  shortest histories give their differences. For the 5,675 with at most 12 earlier lines, I tried every
  shorter choice, and none does.
- Empty, cut, doubled, Latin-1, CRLF and piped files, a byte-order mark, odd names, times and readings,
  the largest numbers in the rules, a sample of 300,000 boards, and the program through a link or
  without its Python. Each was read as it should be, or refused with exit code 2.
- Up to 20,000 deliveries, 5,000 mills, a whole record entered twice and withdrawn, and 2,000 late
  corrections. Times were about what README.md says.

### For the owner to decide
Each of these follows the rules as written, but could hurt. All but the last use the example's rules.
A good load has 13 sound boards, and a bad one has its first two wet.

1. **A withdrawal doesn't undo the verdicts that the mistake caused.** Bad load A is entered twice, so
   B is sampled under strict inspection, and fails on boards 9 and 10. Once the double is withdrawn,
   the mill is still strict. Had it never been entered, B would have passed on 8 boards, and the mill
   would be normal. It goes the other way too. Four good loads and a double give light, and L, with
   boards 6 to 8 wet, passes on 5. After the withdrawal the mill is still light, where it would have
   been normal, with L rejected. Both runs exit with 0, and list neither B nor L. SPEC.md has a delivery
   keep its plan, and the ticket asks for the level as if never entered. The program follows SPEC.md.
   Should the report point out such loads?
2. **What was entered against a double doesn't reach the real load.** A and A2 are one load, with one
   wet board. A2 is withdrawn, and then a correction to A2 finds a second. A stays accepted, and four
   more good loads give light. Likewise if a sorted load's resubmission names the double: once a
   correction clears A, it adds to a streak. Should a correction or a resubmission that names a
   withdrawn delivery get a warning?
3. **Withdrawing a load's only resubmission lets the load count again** (NOTES.md's open question). A
   is rejected, resubmitted and then cleared by a correction, and four good loads follow. Withdrawing
   the resubmission gives light. If the load really was sorted, SPEC.md rules that out.
4. **A slip inside a name silently makes a new mill.** One bad load from `Åsby såg`, and one with a
   no-break space in that name, print as two mills that look alike. Both are normal, the exit code is
   0, and the real mill should be strict. A doubled or zero-width space splits a mill too.
5. **Loads that were hardly measured can keep inspection light.** After five good loads, ten with just
   one board measured, and that one wet, leave the mill light. Four such loads between two bad ones
   keep it from strict. So do four entries that are never finished, though the old record then goes
   strict. The owner has ruled that these loads are undecided and keep their places in the window.
6. **A withdrawal dated at the very instant that its delivery began is refused if it's on an earlier
   line,** with "no delivery A had begun by then". On a later line it works. That's the ticket's order
   for ties, but it's a natural date for taking an entry back, and a newest-first file meets it.
7. **A long record that's all early is slow under other rules.** With streaks of 10 for light and 5 to
   leave strict, 20 mills and a takeover at the end, 2,000 deliveries took 37 s and 10,000 took 194 s.
   That's the half second for each difference that README.md warns of.

## 2027-01-08, a second look (2e593fb)
**One bug, of speed. No wrong answer found.**

### Bug: a long record of one mill takes minutes, and `--tries` can't shorten it
The input is test/large.py's record of 20,000 deliveries, all from one mill and species, with each
correction coming 30 days later. The rules are the example's, and there's no takeover.

    python3 -B - > tmp/long.jsonl <<'END'
    __file__ = "test/large.py"
    exec(open(__file__).read().split("def run")[0])
    for line in make_history(20000, 1):
        if line["type"] == "correction":
            line["at"] = (datetime.fromisoformat(line["at"]) + timedelta(days=30)).isoformat()
        print(json.dumps(line))
    END
    time tmp/main example/rules.json tmp/long.jsonl > tmp/report
    time tmp/main --tries 0 example/rules.json tmp/long.jsonl > tmp/report

**Right answer:** README.md says that "each difference takes up to about half a second", that 20,000
deliveries take 30 to 90 s under these rules, and that lowering `--tries` cures a slow run.

**What it did:** on an idle machine it took 160 s, and still 124 s with `--tries 0`. Five differences
took over 5 s each. The one "from D17602 to D17616" took 29 s, and 36 s with `--tries 0`, for a history
of 11 lines. By contrast, `make_history(20000, 20)` as it stands takes 12 s with `--tries 0`.

Another such record, with corrections up to 83 days late and 3% of its loads withdrawn, hadn't finished
after about 8 minutes, either by default or with `--tries 0`. It takes thousands of deliveries from one
mill and species to matter. With `--tries 0`, the slowest difference that I saw took 3.6 s among 2,000,
and 7 s among 5,000.

### Tried, on the built program
- The 24 given cases, which match.
- Longer histories than the last review's: 1,000 drawn files of 14 to 45 deliveries, against a new
  model, with `--tries` from 0 to 5,000. Every size, verdict and exit code agreed, and so did each row of
  the 2,201 shortest histories. No line could be dropped from any, and no shorter choice among the lines
  "searched fully" gave the difference. 1,425 of them were only called the shortest *found*.
- One busy mill, with 500 to 20,000 deliveries, overlapping samplings, late corrections and nine sets of
  rules. Memory stayed under 70 MB on the four long records where I watched it.
- Signals during a run, a pause of 70 s, a history replaced during a run or slow to arrive, six runs at
  once, closed standard streams, the report fed back in, and Python settings and modules that could
  shadow its own. None gave a wrong report. If its Python is killed, it says so and exits with 101.
- Control characters in ids, composed and decomposed Å, repeated and null JSON members, readings just at
  and over the limits, leap seconds, the years 0 and 9999, and odd values of `--tries`.

### For the owner to decide
These follow the rules as written, but could hurt. They use the example's rules.

1. **Entering a load again under the right mill rewrites that mill's past.** X was entered under the
   wrong mill, so it's withdrawn, and entered as X2 with its true times. A withdrawal acts from its own
   time on, but X2 acts from when it began, in both systems.
   - Ekhult has four good loads, then X, which is good, and then L, rejected for boards 6 to 8 of 8. With
     X2 in, L falls under light inspection and is accepted. Ekhult goes from normal to light, the exit
     code is 0, and L has no row.
   - Ekhult has a bad load, then X, which is bad, and then eight good loads of 8 boards. With X2 in, all
     eight are undecided, and Ekhult is strict.

   The wrong mill is one of the ticket's two reasons for a withdrawal. Should a moved load only count
   from when it's moved?
2. **A load that's entered twice with the same id can't be withdrawn.** The run stops with "the id A is
   used twice", whatever withdrawal follows. So does entering a withdrawn load under the right mill with
   its own id. The line has to be deleted, or given a new id.
3. **No date is too early or too late.** Four good loads and two bad ones give strict. If the last has
   2025 for 2026, the mill is normal, with exit code 0. And a withdrawal dated 2062 already takes a mill
   from strict to normal for its "Next delivery". Should a time in the future get a warning?
4. **Before a takeover, "Next delivery" can ask for too few boards.** After two bad loads, a correction
   that clears one, and a takeover next June, it says "normal inspection, 8 boards (old record: 13)" and
   "4 more accepted in a row". Of four sound loads of 8 boards, three are then undecided by the old plan,
   and it still says 4 more. Nothing on that line says that the old size is the one to measure.
5. **A mill that never existed can make the exit code 1 for good.** Two bad loads under a misspelled
   name, both withdrawn, leave that name strict in the old record and normal under the new rules. That
   counts as a difference "still to come" in every later run.
