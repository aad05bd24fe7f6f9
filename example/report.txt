Åsby såg, pine: 8 deliveries
  Next delivery: light inspection, 5 boards (old record: 5)

  Delivery  Old size  New size  Old verdict  New verdict
  P6               5         8  accepted     accepted

  Old size 5, new size 8, for P6.
  The shortest history has 6 lines:
    line 1   2026-11-02 08:00 UTC  P1               rejected
    line 3   2026-11-03 08:00 UTC  P1b (P1 sorted)  accepted
    line 4   2026-11-04 08:00 UTC  P2               accepted
    line 6   2026-11-05 08:00 UTC  P3               accepted
    line 8   2026-11-06 08:00 UTC  P4               accepted
    line 10  2026-11-09 08:00 UTC  P5               accepted

Ekhult, birch: 3 deliveries
  Next delivery: normal inspection, 8 boards (old record: 13)
  Every sample size and verdict so far is the same.

  Old size 13, new size 8, for the next delivery.
  The shortest history has 3 lines:
    line 2   2026-11-02 10:00 UTC  B1  rejected
    line 9   2026-11-06 10:00 UTC  B3  rejected
    line 11  2026-11-09 14:00 UTC  B3  board 3 corrected to sound

Ekhult, oak: 1 delivery
  Next delivery: normal inspection, 8 boards (old record: 8)
  Every sample size and verdict so far is the same.

Sample sizes differ for 1 of 12 deliveries, and for 1 still to come.
