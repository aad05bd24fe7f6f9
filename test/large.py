#!/usr/bin/env python3
"""Runs the built program, $PROGRAM, on years of deliveries: large.py [DELIVERIES [SUPPLIES]].

The inspectors here measure just what the old record asks for, as the real ones would have.
"""
import json
import os
import random
import re
import subprocess
import sys
from datetime import datetime, timedelta, timezone
from pathlib import Path

PROJECT = Path(__file__).resolve().parent.parent
sys.dont_write_bytecode = True
sys.path.append(str(PROJECT / "legacy"))
from supplier_record import SupplierRecord

START = datetime(2017, 1, 1, tzinfo=timezone.utc)


def make_history(deliveries, supplies):
    rng, record, rejected = random.Random(1), SupplierRecord(), {}
    for number in range(deliveries):
        lot, mill = f"D{number}", f"Mill {rng.randrange(supplies)}"
        began, finished, later = ((START + timedelta(hours=4 * number + n)).isoformat() for n in range(3))
        size = record.sample_size(mill, "pine")
        boards = [(14.5 if rng.random() < 0.06 else 9.5, 1.0) for _ in range(size)]
        line = {"type": "delivery", "id": lot, "mill": mill, "species": "pine", "began": began}
        line |= {"finished": finished, "boards": [{"moisture": m, "warp": w} for m, w in boards]}
        if (original := rejected.pop(mill, None)) and rng.random() < 0.5:
            line["resubmits"] = original
        yield line

        record.open_lot(lot, mill, "pine")
        if not record.enter_results(lot, boards):
            rejected[mill] = lot
        if rng.random() < 0.05:
            reading = {"moisture": rng.choice([9.5, 14.5]), "warp": 1.0}
            yield {"type": "correction", "delivery": lot, "at": later, "board": rng.randint(1, size)} | reading


def with_late_corrections(history):
    for line in history:
        if line["type"] == "correction":
            line["at"] = (datetime.fromisoformat(line["at"]) + timedelta(days=30)).isoformat()
        yield line


def make_withdrawals(deliveries):
    """Some come during the sampling, and some up to a year later."""
    rng = random.Random(2)
    for number in rng.sample(range(deliveries), deliveries // 20):
        at = START + timedelta(hours=4 * number + rng.choice([0.5, 3, 100, 9000]))
        yield {"type": "withdrawal", "delivery": f"D{number}", "at": at.isoformat()}


def run(lines, options=(), seconds=None):
    Path("history").write_text("\n".join(lines))
    command = [os.environ["PROGRAM"], *options, PROJECT / "example/rules.json", "history"]
    result = subprocess.run(command, capture_output=True, text=True, timeout=seconds)
    assert result.returncode == 1, result.stderr
    return result.stdout


def check(lines, deliveries, takeovers, options=(), seconds=None):
    report = run(lines + takeovers, options, seconds)
    assert f"of {deliveries} deliveries" in report

    # The lines that a history names have to give the same two sizes when they're replayed alone.
    histories = re.findall(r"Old size (\d+), new size (\d+).*\n.*\n((?:    line .*\n)+)", report)
    assert len(histories) == report.count(", new size ") > 0
    for old, new, rows in histories[:: len(histories) // 20 + 1]:
        numbers = dict.fromkeys(re.findall(r"line (\d+)", rows))  # One delivery can have two rows.
        alone = run([lines[int(number) - 1] for number in numbers] + takeovers)
        assert f" {new} boards (old record: {old})" in alone, rows
    return report


def main(deliveries=2000, supplies=20):
    lines = [json.dumps(line) for line in make_history(deliveries, supplies)]
    assert "undecided" in check(lines, deliveries, [])

    # Once the whole record is taken over, every sample is large enough. Fewer tries keep it quick.
    end = START + timedelta(hours=4 * deliveries)
    takeover = json.dumps({"type": "takeover", "at": end.isoformat()})
    report = check(lines, deliveries, [takeover], ["--tries", "500"])
    assert "undecided" not in report and report.count("Takeover at") == supplies

    withdrawals = [json.dumps(line) for line in make_withdrawals(deliveries)]
    report = check(lines + withdrawals, deliveries, [], ["--tries", "500"])
    assert len(re.findall(r"(?m)^  D\d+ .* withdrawn$", report)) == len(withdrawals)

    # One mill's long record. It takes under 10 seconds, so the limit allows for a slower machine.
    lines = [json.dumps(line) for line in with_late_corrections(make_history(20000, 1))]
    check(lines, 20000, [], ["--tries", "0"], seconds=45)


main(*map(int, sys.argv[1:]))
