// The buyers' older Python module, legacy/supplier_record.py. old_record.py answers the port.
import json { Json }

pub type Reading = F64 where 0.0 <= it <= F64.max_value(), "must be a number, 0 or more"

// Moisture is in percent of dry weight, and warp is in millimetres over two metres.
pub data Board { moisture: Reading, warp: Reading }

pub Board is Json

pub type Grade = sound | wet | warped

// Its streak counters are hidden, so only its sample sizes and verdicts can be seen.
pub foreign type Record

pub port OldRecord {
  grade(boards: [Board]) readonly -> List<Grade>
    guarded claim result.size == boards.size

  // The record's level is hidden, so its plan has to be told from the sample size.
  defects_allowed(sample_size: Size) readonly -> Size

  Record.open() -> Record
  Record.sample_size(self, mill: Str, species: Str) readonly -> Size
  Record.open_lot(edit self, lot: Size, mill: Str, species: Str)

  // These two return whether the lot is accepted.
  Record.enter_results(edit self, lot: Size, boards: [Board]) -> Bool
  Record.amend(edit self, lot: Size, index: Size, board: Board) -> Bool
}
