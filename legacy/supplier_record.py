"""The buyers' supplier record: grades boards, and decides how many to measure.

This is the older system. The timber command still grades with it, and compares its own switching
with the switching here, so the habits below are kept on purpose:

- A lot is judged at the level in force when its results are entered.
- Results count in the order that they're entered.
- A resubmitted load is entered as a new lot, like any other.
- A lot can be accepted on fewer boards than its level asks for.
- An amended measurement changes the lot's verdict, but never the counters.
"""

MAX_MOISTURE = 12.0  # percent of dry weight
MAX_WARP = 4.0  # millimetres over two metres

# level: (boards to measure, defects allowed)
PLANS = {"light": (5, 1), "normal": (8, 1), "strict": (13, 1)}

# level: (accepted lots in a row, the level that they lead to)
RELIEF = {"normal": (5, "light"), "strict": (3, "normal")}

# Two rejections within this many lots lead to strict inspection.
REJECTION_WINDOW = 5


def grade_board(moisture, warp):
    if moisture > MAX_MOISTURE:
        return "wet"
    if warp > MAX_WARP:
        return "warped"
    return "sound"


class _Counters:
    def __init__(self):
        self.level = "normal"
        self.streak = 0
        self.probation = 0  # lots left in which another rejection leads to strict

    def count_accepted(self):
        self.probation = max(self.probation - 1, 0)
        if self.level in RELIEF:
            needed, lighter = RELIEF[self.level]
            self.streak += 1
            if self.streak == needed:
                self.level, self.streak = lighter, 0

    def count_rejected(self):
        if self.probation:
            self.level = "strict"
        elif self.level == "light":
            self.level = "normal"
        self.streak = 0
        self.probation = REJECTION_WINDOW - 1


class _Lot:
    def __init__(self, counters):
        self.counters = counters
        self.level = None
        self.boards = []

    def passes(self):
        size, allowed = PLANS[self.level]
        return sum(grade_board(*board) != "sound" for board in self.boards[:size]) <= allowed


class SupplierRecord:
    def __init__(self):
        self.__counters = {}
        self.__lots = {}

    def __counters_for(self, mill, species):
        return self.__counters.setdefault((mill, species), _Counters())

    def sample_size(self, mill, species):
        """Returns how many boards to measure from the next lot."""
        return PLANS[self.__counters_for(mill, species).level][0]

    def open_lot(self, number, mill, species):
        self.__lots[number] = _Lot(self.__counters_for(mill, species))

    def enter_results(self, number, boards):
        """Takes a (moisture, warp) pair for each board, and returns whether the lot is accepted."""
        lot = self.__lots[number]
        lot.level, lot.boards = lot.counters.level, list(boards)
        accepted = lot.passes()
        if accepted:
            lot.counters.count_accepted()
        else:
            lot.counters.count_rejected()
        return accepted

    def amend(self, number, index, board):
        """Replaces one board's measurements, and returns whether the lot is now accepted."""
        lot = self.__lots[number]
        lot.boards[index] = board
        return lot.passes()
