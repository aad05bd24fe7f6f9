Åsby såg, pine: 8 deliveries
  Next delivery: light inspection, 5 boards (old record: 5)

  Delivery  Old size  New size  Old verdict  New verdict
  P6               5         8  accepted     accepted

Ekhult, birch: 3 deliveries
  Next delivery: normal inspection, 8 boards (old record: 13)
  Every sample size and verdict so far is the same.

Ekhult, oak: 1 delivery
  Next delivery: normal inspection, 8 boards (old record: 8)
  Every sample size and verdict so far is the same.

Sample sizes differ for 1 of 12 deliveries, and for 1 still to come.
