// These tests call the real Python module.

const sound = Board { moisture: 12.0, warp: 4.0 }
const wet = Board { moisture: 12.1, warp: 0.0 }
const warped = Board { moisture: 0.0, warp: 4.1 }

fn Record.deliver(edit self, lot: Size, boards: [Board]) -> Bool {
  @open_lot(lot, "Åsby", "pine")
  @enter_results(lot, boards)
}

test "a board at the limits is sound, and one past either isn't" {
  expect OldRecord.grade([sound, wet, warped]) == [:sound, :wet, :warped]
}

test "each mill and species has counters of its own" {
  var record = Record.open()
  for lot in 0..5 {
    expect record.sample_size("Åsby", "pine") == 8
    expect record.deliver(lot, [sound; 8])
  }

  expect record.sample_size("Åsby", "pine") == 5
  expect record.sample_size("Åsby", "birch") == 8 and record.sample_size("Ekhult", "pine") == 8
}

test "two rejections lead to strict inspection" {
  var record = Record.open()
  for lot in 0..2 { expect not record.deliver(lot, [wet, warped]) }
  expect record.sample_size("Åsby", "pine") == 13
}

test "an amendment changes the verdict, and leaves the counters" {
  var record = Record.open()
  for lot in 0..5 { expect record.deliver(lot, [sound, wet]) }
  expect not record.amend(4, 0, warped)
  expect record.sample_size("Åsby", "pine") == 5
}
