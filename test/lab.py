#!/usr/bin/env python3
"""Runs the built server as a lab would: many channels at once, with noise, holds and pulses.

The server is killed halfway, and each channel then sends everything again. What it reports is
checked against the capacities that the cells were given. The test runner sets PROGRAM and PORT.
CELLS and CYCLES make the run larger.
"""
import os
import random
import socket
import subprocess
import threading
import time
from concurrent.futures import ThreadPoolExecutor

PORT = int(os.environ["PORT"])
CELLS = int(os.environ.get("CELLS", 48))
CYCLES = int(os.environ.get("CYCLES", 30))
INTERRUPTED = 5  # Every cell's discharge is stopped halfway in this cycle.
HOLD_SHARE = 0.05


def start_server():
    command = [os.environ["PROGRAM"], "--listen", f"127.0.0.1:{PORT}"]
    server = subprocess.Popen(command, stdout=subprocess.PIPE)
    assert server.stdout.readline().startswith(b"listening"), "the server didn't start"
    return server


def exchange(lines):
    """Sends the lines on a new connection, and returns all the lines of reply."""
    with socket.create_connection(("127.0.0.1", PORT), timeout=120) as link:
        def send():
            link.sendall("".join(line + "\n" for line in lines).encode())
            link.shutdown(socket.SHUT_WR)

        sender = threading.Thread(target=send)
        sender.start()
        replies = link.makefile().read().splitlines()
        sender.join()
        return replies


def query(line):
    head, *rows = exchange([line])
    assert head == f"OK {len(rows)}", head
    return [dict(word.split("=") for word in row.split()) for row in rows]


def mass_mg(cell):
    return 8 + cell % 5


def capacity(cell, cycle):
    """In mAh/g. It's first under 80% in the cycle that `last_cycle` gives."""
    return 200 * (1 - 0.2 * (cycle - 1) / (last_cycle(cell) - 1.5))


def last_cycle(cell):
    return CYCLES - cell % 10


def readings(cell, cycles):
    noise = random.Random(cell)
    one_c = mass_mg(cell) * 0.2
    now = 0
    lines = []

    def step(seconds, c_rates, volts):
        """Ramps between two rates and two voltages, with a reading about every 30 seconds."""
        nonlocal now
        count = max(1, round(seconds / 30))
        for index in range(count + 1):
            share = index / count
            rate = c_rates[0] + (c_rates[1] - c_rates[0]) * share + noise.uniform(-0.001, 0.001)
            voltage = volts[0] + (volts[1] - volts[0]) * share
            lines.append(f"READING ch{cell} {now + seconds * share:.3f} {rate * one_c:e} {voltage:.4f}")
        now += seconds + 0.01

    for cycle in range(1, cycles + 1):
        seconds = capacity(cell, cycle) / 200 * 3600
        step(seconds * (1 - HOLD_SHARE), (1, 1), (3.4, 4.3))
        step(seconds * HOLD_SHARE / 0.525, (1, 0.05), (4.3, 4.3))
        for c_rate in (-3, 3):
            step(120, (0, 0), (4.28, 4.28))
            step(10, (c_rate, c_rate), (4.2, 4.2))
        step(120, (0, 0), (4.28, 4.28))
        if cycle == INTERRUPTED:
            step(seconds / 2, (-1, -1), (4.2, 3.7))
        else:
            step(seconds, (-1, -1), (4.2, 3.0))
        step(300, (0, 0), (3.2, 3.3))
    return lines


def stream_all(cycles):
    """Returns each channel's replies."""
    with ThreadPoolExecutor(CELLS) as pool:
        return list(pool.map(lambda cell: exchange(readings(cell, cycles)), range(CELLS)))


def check_reports():
    for cell in range(CELLS):
        rows = query(f"CYCLES c{cell}")
        assert [int(row["cycle"]) for row in rows] == list(range(1, CYCLES + 1))
        for cycle, row in enumerate(rows, 1):
            assert row["pulses"] == "2", row
            assert row["flaw"] == ("cut_short" if cycle == INTERRUPTED else "-"), row
            if cycle != INTERRUPTED:
                assert abs(float(row["discharge_mah_g"]) - capacity(cell, cycle)) < 0.06, row
            if cycle not in (INTERRUPTED, INTERRUPTED + 1):
                assert abs(float(row["efficiency_pct"]) - 100) < 0.06, row

    started = time.time()
    for row in query("CELLS"):
        # The noise can move a slow fade's crossing by a cycle in every thousand.
        assert abs(int(row["eol_cycle"]) - last_cycle(int(row["cell"][1:]))) <= CYCLES // 1000, row

    mean = sum(capacity(cell, CYCLES) for cell in range(CELLS)) / CELLS
    for row in query("SISTERS batch"):
        assert int(row["peers"]) == CELLS and abs(float(row["mean_mah_g"]) - mean) < 0.06, row
    print(f"CELLS and SISTERS took {time.time() - started:.2f} s")


def check_incident():
    """Excludes every cycle of every cell, and then takes that back."""
    before = query("CELLS"), query("SISTERS batch")
    started = time.time()
    rows = query("INCIDENT batch 0 9999-01-01T00:00:00Z " + "x" * 64)
    print(f"INCIDENT took {time.time() - started:.2f} s")
    assert rows == [{"cell": row["cell"], "first": "1", "last": str(CYCLES)} for row in before[0]]
    for row in query("CELLS"):
        assert (row["excluded"], row["baseline"], row["eol_cycle"]) == (str(CYCLES), "-", "-"), row
    assert query("SISTERS batch") == []

    assert exchange([f"INCLUDE c{cell} 1 {CYCLES}" for cell in range(CELLS)]) == ["OK"] * CELLS
    assert (query("CELLS"), query("SISTERS batch")) == before


def check_named_baseline():
    """Measures every cell against its third cycle, then names a flawed one, and then none."""
    def name(cycle):
        assert exchange([f"SET c{cell} baseline_cycle={cycle}" for cell in range(CELLS)]) == ["OK"] * CELLS
        return query("CELLS"), query("SISTERS batch 1")

    before = query("CELLS"), query("SISTERS batch 1")
    for rows, cycle in zip(name(3), (CYCLES, 1)):
        assert len(rows) == CELLS
        for row in rows:
            cell = int(row["cell"][1:])
            retention = 100 * capacity(cell, cycle) / capacity(cell, 3)
            assert row["baseline"] == "3" and abs(float(row["retention_pct"]) - retention) < 0.06, row

    assert name(INTERRUPTED) == before
    assert name("-") == before


def check_lost_backlogs(counts):
    """Moves each cell, and then has its old channel send everything again, with one more cycle."""
    moved_at = 86_400 * (CYCLES + 1)
    for cell in range(CELLS):
        replies = exchange([f"MOUNT c{cell} new{cell} {moved_at}", f"READING new{cell} {moved_at} 0 3.3"])
        assert all(reply.startswith("OK") for reply in replies), replies

    before = query("CELLS")
    for count, replies in zip(counts, stream_all(CYCLES + 1)):
        assert count < len(replies)
        assert replies == ["ERR old"] * count + ["ERR late"] * (len(replies) - count)
    assert query("CELLS") == before


server = start_server()
try:
    for cell in range(CELLS):
        setup = f"group=batch mass_mg={mass_mg(cell)} nominal_mah_g=200 lower_v=3 upper_v=4.3 hold_c=0.06 gap_s=45"
        replies = exchange([f"CELL c{cell} {setup}", f"MOUNT c{cell} ch{cell} 0"])
        assert all(reply.startswith("OK") for reply in replies), replies

    confirmed = [replies.count("OK") for replies in stream_all(CYCLES // 2)]
    server.kill()
    server.wait()
    server = start_server()

    started = time.time()
    all_replies = stream_all(CYCLES)
    for count, replies in zip(confirmed, all_replies):
        assert 0 < count < len(replies)
        assert replies == ["ERR old"] * count + ["OK"] * (len(replies) - count)
    print(f"{sum(map(len, all_replies))} readings took {time.time() - started:.2f} s")

    check_reports()
    check_incident()
    check_named_baseline()
    check_lost_backlogs([len(replies) for replies in all_replies])
    server.terminate()
    assert server.wait(10) == 0, "the server didn't stop cleanly"
finally:
    server.kill()
