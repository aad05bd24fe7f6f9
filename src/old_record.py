"""The Python side of old_record.stet."""
from __future__ import annotations

import supplier_record
from stet import Board, Grade


def grade(boards: list[Board]) -> list[Grade]:
    return [Grade(supplier_record.grade_board(board.moisture, board.warp)) for board in boards]


def defects_allowed(sample_size: int) -> int:
    # This raises an error, and doesn't guess, if two plans of that size allow different numbers.
    [allowed] = {allowed for size, allowed in supplier_record.PLANS.values() if size == sample_size}
    return allowed


class Record:
    def __init__(self):
        self._record = supplier_record.SupplierRecord()

    @staticmethod
    def open() -> Record:
        return Record()

    def sample_size(self, mill: str, species: str) -> int:
        return self._record.sample_size(mill, species)

    def open_lot(self, lot: int, mill: str, species: str) -> None:
        self._record.open_lot(lot, mill, species)

    def enter_results(self, lot: int, boards: list[Board]) -> bool:
        return self._record.enter_results(lot, [(board.moisture, board.warp) for board in boards])

    def amend(self, lot: int, index: int, board: Board) -> bool:
        return self._record.amend(lot, index, (board.moisture, board.warp))
