#!/usr/bin/env python3
"""Runs the built demo at a real size, and checks the regions and the detail in what it prints."""
import re
import subprocess
import tempfile
import zlib
from collections import Counter
from pathlib import Path

# For each roughness, the CRC-32 of the map that the demo's seed gave before there were passages.
CHECKSUMS = {"0": 0x31E85050, "0.5": 0x42E8359C, "1": 0x9DB372C1}

# For each set of flags, the CRC-32 of the demo's own island at 4 doublings.
FLAG_CHECKSUMS = {
    "--passage 25": 0xF6E622BC,
    "--trim-spikes": 0xEB496396,
    "--passage 25 --trim-spikes": 0xB3648879,
    "--passage 1 --trim-spikes": 0x222C4D8B,
}


def region_counts(rows):
    unseen = {(x, y): label for y, row in enumerate(rows) for x, label in enumerate(row)}
    counts = Counter()
    while unseen:
        start, label = unseen.popitem()
        counts[label] += 1
        pending = [start]
        while pending:
            x, y = pending.pop()
            for neighbor in [(x - 1, y), (x + 1, y), (x, y - 1), (x, y + 1)]:
                if unseen.get(neighbor) == label:
                    del unseen[neighbor]
                    pending.append(neighbor)
    return counts


def spikes(rows):
    """Yields the label that each spike would take, leaving out those on a side of the map."""
    for above, row, below in zip(rows, rows[1:], rows[2:]):
        runs = re.finditer(r"(.)\1*", row)
        ends = {x for run in runs for x in (run.start(), run.end() - 1)}
        for x in ends - {0, len(row) - 1}:
            across = [row[x - 1], row[x + 1], above[x], below[x]]
            for other in set(across) - {row[x]}:
                if across.count(other) >= 3:
                    yield other


with tempfile.TemporaryDirectory() as folder:
    demo = Path(folder) / "demo"
    subprocess.run(["stet", "build", "demo/main.stet", "-o", demo], check=True)
    painted = region_counts(Path("demo/island.txt").read_text().split())
    for roughness, checksum in CHECKSUMS.items():
        command = [demo, "demo/island.txt", "--doublings", "6", "--roughness", roughness]
        printed = subprocess.check_output(command)
        assert zlib.crc32(printed) == checksum, f"the seed's map changed at roughness {roughness}"
        rows = printed.decode().split()
        assert (len(rows[0]), len(rows)) == (1024, 640)
        assert region_counts(rows) == painted, f"the regions changed at roughness {roughness}"
        assert rows[0::2] != rows[1::2], f"the last doubling moved nothing at roughness {roughness}"

    for flags, checksum in FLAG_CHECKSUMS.items():
        printed = subprocess.check_output([demo, "--doublings", "4", *flags.split()])
        assert zlib.crc32(printed) == checksum, f"the seed's map changed with {flags}"

    # This takes under half a second. The limit leaves room for a busy machine.
    command = [demo, "--doublings", "8", "--passage", "25"]
    rows = subprocess.check_output(command, text=True, timeout=10).split()
    assert (len(rows[0]), len(rows)) == (4096, 2560)

    # A square of 64 has to get along the neck that's painted at (2, 4) to (2, 6).
    neck = [row[256 : 4 * 256] for row in rows[5 * 256 : 6 * 256]]
    assert all("." * 64 in row for row in neck), "the western neck is too narrow"

    # Thousands of spikes go. The forests have used up their ranges, so they can't take them all,
    # and land meets land at two corners, each of which can hold up to four.
    trimmed = subprocess.check_output(command + ["--trim-spikes"], text=True, timeout=10).split()
    assert (len(trimmed[0]), len(trimmed)) == (4096, 2560)
    assert len(list(spikes(rows))) > 5000
    assert sum(other != "T" for other in spikes(trimmed)) <= 8, "spikes were left"
