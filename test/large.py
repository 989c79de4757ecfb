#!/usr/bin/env python3
"""Runs the built program, $PROGRAM, on large networks with planted mistakes and thefts.

Every planted mistake can be explained, so the losses have to be exactly the thefts.
An argument sets the number of trips, for timing by hand.
"""
import csv
import os
import random
import subprocess
import sys
import time
from datetime import datetime, timedelta, timezone
from pathlib import Path

START = datetime(2024, 1, 1, tzinfo=timezone.utc)
TRANSFER, RECEIVED_AT = 2, 5  # Positions in a receipt's row.


def swap_numbers(loads, rate, rng):
    """Books some pairs of loads to each other's transfers, if they came within the grace period."""
    for first, second in zip(loads[::2], loads[1::2]):
        apart = datetime.fromisoformat(second[RECEIVED_AT]) - datetime.fromisoformat(first[RECEIVED_AT])
        if abs(apart) <= timedelta(hours=48) and rng.random() < rate:
            first[TRANSFER], second[TRANSFER] = second[TRANSFER], first[TRANSFER]


def write_network(folder, trips, sites, families, products_per_drop, mistake_rate, swap_rate=0):
    """Writes a year of trips, and returns how many units were dispatched and stolen."""
    rng = random.Random(1)
    products = [f"P{family}-{size},F{family},12.50" for family in range(families) for size in "MG"]
    routes, dispatches, receipts = [], [], []
    dispatched = stolen = 0
    full_loads = {}  # For each site and product, the receipts that have no mistake.

    for trip in range(trips):
        leaves = START + timedelta(minutes=trip * 525_600 // trips)
        stops = ["DC"] + [f"S{site}" for site in rng.sample(range(sites), 5)]
        times = [(leaves + timedelta(hours=3 * stop)).isoformat() for stop in range(6)]
        routes += [f"R{trip},{stop},{stops[stop]},{times[stop]},{times[stop]}" for stop in range(6)]

        def receive(stop, transfer, sku, quantity):
            receipts.append([f"G{len(receipts)}", stops[stop], transfer, sku, str(quantity), times[stop]])

        for stop in range(1, 6):
            transfer = f"T{trip}-{stop}"
            for family in rng.sample(range(families), products_per_drop):
                sku, quantity = f"P{family}-M", rng.randint(20, 200)
                dispatches.append(f"{transfer},R{trip},DC,{stops[stop]},{sku},{quantity},{times[0]}")
                dispatched += quantity
                astray = rng.randint(1, 20) if rng.random() < mistake_rate else 0
                receive(stop, transfer, sku, quantity - astray)
                if astray == 0:
                    full_loads.setdefault((stops[stop], sku), []).append(receipts[-1])
                    continue

                mistake, other = rng.randrange(4), stop % 5 + 1
                if mistake == 0:
                    receive(other, "", sku, astray)
                elif mistake == 1:
                    receive(stop, transfer, f"P{family}-G", astray)
                elif mistake == 2:
                    receive(stop, "T-TYPO", sku, astray)
                else:
                    stolen += astray

    for loads in full_loads.values():
        swap_numbers(loads, swap_rate, rng)

    os.mkdir(folder)
    for name, header, rows in [
        ("products", "sku,family,unit_cost", products),
        ("routes", "route,stop,site,due_at,arrived_at", routes),
        ("dispatches", "transfer,route,from,to,sku,quantity,dispatched_at", dispatches),
        ("receipts", "receipt,site,transfer,sku,quantity,received_at", [",".join(row) for row in receipts]),
    ]:
        with open(f"{folder}/{name}.csv", "w") as file:
            file.write("\n".join([header] + rows) + "\n")

    return dispatched, stolen


def read_report(path):
    with open(path) as file:
        return list(csv.DictReader(file))


def run(folder, out, *options, exit_code=0):
    began = time.monotonic()
    result = subprocess.run(
        [os.environ["PROGRAM"], folder, "--as-of", "2025-02-01T00:00:00Z", "--out", f"{folder}/{out}", *options],
        capture_output=True,
        text=True,
    )
    assert result.returncode == exit_code, result.stderr
    print(f"{folder}/{out}: {time.monotonic() - began:.1f} s")
    return result


def check(folder, **shape):
    dispatched, stolen = write_network(folder, **shape)
    run(folder, "out")

    losses = read_report(f"{folder}/out/losses.csv")
    assert sum(int(route["dispatched"]) for route in losses) == dispatched
    assert sum(int(route["missing"]) for route in losses) == stolen
    assert read_report(f"{folder}/out/surpluses.csv") == []


def post(folder, out, journal):
    """Checks that the new journal leaves the reported losses, and returns the new entries."""
    run(folder, out, "--posted", f"{folder}/{journal}")
    lost = sum(
        int(row["quantity"]) * ((row["to_account"] == "loss") - (row["from_account"] == "loss"))
        for row in read_report(f"{folder}/{out}/journal.csv")
    )
    assert lost == sum(int(route["missing"]) for route in read_report(f"{folder}/{out}/losses.csv"))
    return read_report(f"{folder}/{out}/entries.csv")


def check_mornings(folder):
    """All of the receipts are left out of one export, so every row is written off and then reversed."""
    assert post(folder, "same", "out/entries.csv") == []

    receipts = Path(folder, "receipts.csv")
    whole = receipts.read_text()
    receipts.write_text(whole.partition("\n")[0])
    post(folder, "lost", "same/journal.csv")

    # An old receipt with an unknown transfer can't undo a loss, until that number is taken off it.
    receipts.write_text(whole)
    refused = run(folder, "refused", "--posted", f"{folder}/lost/journal.csv", exit_code=1)
    assert "whose transfer T-TYPO" in refused.stderr and not os.path.exists(f"{folder}/refused")

    receipts.write_text(whole.replace("T-TYPO", ""))
    post(folder, "found", "lost/journal.csv")
    assert post(folder, "again", "found/journal.csv") == []
    receipts.write_text(whole)


def check_trimming(folder, trips):
    """Three quarters of the trips leave the export, as README.md says, and nothing is posted."""
    old = {f"R{trip}" for trip in range(trips * 3 // 4)}
    transfers = {row["transfer"] for row in read_report(f"{folder}/dispatches.csv") if row["route"] in old}
    journal = read_report(f"{folder}/same/journal.csv")
    corrected = {row["receipt"]: row["route"] in old for row in journal}

    os.mkdir("trimmed")
    for name, is_old in [
        ("products", lambda row: False),
        ("routes", lambda row: row["route"] in old),
        ("dispatches", lambda row: row["route"] in old),
        ("receipts", lambda row: corrected.get(row["receipt"], row["transfer"] in transfers)),
    ]:
        rows = read_report(f"{folder}/{name}.csv")
        with open(f"trimmed/{name}.csv", "w") as file:
            writer = csv.DictWriter(file, rows[0].keys())
            writer.writeheader()
            writer.writerows(row for row in rows if not is_old(row))

    summary = run("trimmed", "out", "--posted", f"{folder}/same/journal.csv").stdout
    left = {row["entry"] for row in journal if row["route"] in old}
    assert summary.endswith(f"\n\nEntries left standing on routes outside the export: {len(left):,}\n")
    assert read_report("trimmed/out/journal.csv") == journal


trips = int(sys.argv[1]) if len(sys.argv) > 1 else 2_000
check("wide", trips=trips, sites=60, families=2_000, products_per_drop=20, mistake_rate=0.05)
check_mornings("wide")
check_trimming("wide", trips)

# With one product and few sites, the whole year's shortages compete for the same surpluses.
check("tangled", trips=trips, sites=10, families=1, products_per_drop=1, mistake_rate=0.3)

# Swapped numbers make agreeing receipts give up units, which ties still more of them together.
check("swapped", trips=trips, sites=10, families=1, products_per_drop=1, mistake_rate=0.3, swap_rate=0.05)
