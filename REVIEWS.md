# Reviews

## 2027-01-08, after withdrawals (44049cf)
**No bug found.**

### Tried, on the built program
- The 16 given examples and the ticket's 8 cases. All match.
- 6,000 drawn histories of one mill, 25 to a file, against a model written for this review. They had
  drawn rules, shuffled lines, ties, time zones, short and unfinished samples, corrections, chains of
  resubmissions, withdrawals and takeovers. Every level, row, count and exit code agreed. All 6,217
  shortest histories give their differences. For the 5,675 with at most 12 earlier lines, I tried every
  shorter choice, and none does.
- Empty, cut, doubled, Latin-1, CRLF and piped files, a byte-order mark, odd names, times and readings,
  the largest numbers in the rules, a sample of 300,000 boards, and the program through a link or
  without its Python. Each was read as it should be, or refused with exit code 2.
- Up to 20,000 deliveries, 5,000 mills, a whole record entered twice and withdrawn, and 2,000 late
  corrections. Times were about what README.md says.

### For the owner to decide
Each of these follows the rules as written, but could hurt. All but the last use the example's rules.
A good load has 13 sound boards, and a bad one has its first two wet.

1. **A withdrawal doesn't undo the verdicts that the mistake caused.** Bad load A is entered twice, so
   B is sampled under strict inspection, and fails on boards 9 and 10. Once the double is withdrawn,
   the mill is still strict. Had it never been entered, B would have passed on 8 boards, and the mill
   would be normal. It goes the other way too. Four good loads and a double give light, and L, with
   boards 6 to 8 wet, passes on 5. After the withdrawal the mill is still light, where it would have
   been normal, with L rejected. Both runs exit with 0, and list neither B nor L. SPEC.md has a delivery
   keep its plan, and the ticket asks for the level as if never entered. The program follows SPEC.md.
   Should the report point out such loads?
2. **What was entered against a double doesn't reach the real load.** A and A2 are one load, with one
   wet board. A2 is withdrawn, and then a correction to A2 finds a second. A stays accepted, and four
   more good loads give light. Likewise if a sorted load's resubmission names the double: once a
   correction clears A, it adds to a streak. Should a correction or a resubmission that names a
   withdrawn delivery get a warning?
3. **Withdrawing a load's only resubmission lets the load count again** (NOTES.md's open question). A
   is rejected, resubmitted and then cleared by a correction, and four good loads follow. Withdrawing
   the resubmission gives light. If the load really was sorted, SPEC.md rules that out.
4. **A slip inside a name silently makes a new mill.** One bad load from `Åsby såg`, and one with a
   no-break space in that name, print as two mills that look alike. Both are normal, the exit code is
   0, and the real mill should be strict. A doubled or zero-width space splits a mill too.
5. **Loads that were hardly measured can keep inspection light.** After five good loads, ten with just
   one board measured, and that one wet, leave the mill light. Four such loads between two bad ones
   keep it from strict. So do four entries that are never finished, though the old record then goes
   strict. The owner has ruled that these loads are undecided and keep their places in the window.
6. **A withdrawal dated at the very instant that its delivery began is refused if it's on an earlier
   line,** with "no delivery A had begun by then". On a later line it works. That's the ticket's order
   for ties, but it's a natural date for taking an entry back, and a newest-first file meets it.
7. **A long record that's all early is slow under other rules.** With streaks of 10 for light and 5 to
   leave strict, 20 mills and a takeover at the end, 2,000 deliveries took 37 s and 10,000 took 194 s.
   That's the half second for each difference that README.md warns of.
