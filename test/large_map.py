#!/usr/bin/env python3
"""Runs the built demo at a real size, and checks the regions and the detail in what it prints."""
import subprocess
import tempfile
import zlib
from collections import Counter
from pathlib import Path

# For each roughness, the CRC-32 of the map that the demo's seed gave before there were passages.
CHECKSUMS = {"0": 0x31E85050, "0.5": 0x42E8359C, "1": 0x9DB372C1}


def region_counts(rows):
    unseen = {(x, y): label for y, row in enumerate(rows) for x, label in enumerate(row)}
    counts = Counter()
    while unseen:
        start, label = unseen.popitem()
        counts[label] += 1
        pending = [start]
        while pending:
            x, y = pending.pop()
            for neighbor in [(x - 1, y), (x + 1, y), (x, y - 1), (x, y + 1)]:
                if unseen.get(neighbor) == label:
                    del unseen[neighbor]
                    pending.append(neighbor)
    return counts


with tempfile.TemporaryDirectory() as folder:
    demo = Path(folder) / "demo"
    subprocess.run(["stet", "build", "demo/main.stet", "-o", demo], check=True)
    painted = region_counts(Path("demo/island.txt").read_text().split())
    for roughness, checksum in CHECKSUMS.items():
        command = [demo, "demo/island.txt", "--doublings", "6", "--roughness", roughness]
        printed = subprocess.check_output(command)
        assert zlib.crc32(printed) == checksum, f"the seed's map changed at roughness {roughness}"
        rows = printed.decode().split()
        assert (len(rows[0]), len(rows)) == (1024, 640)
        assert region_counts(rows) == painted, f"the regions changed at roughness {roughness}"
        assert rows[0::2] != rows[1::2], f"the last doubling moved nothing at roughness {roughness}"

    # This takes under half a second. The limit leaves room for a busy machine.
    command = [demo, "--doublings", "8", "--passage", "25"]
    rows = subprocess.check_output(command, text=True, timeout=10).split()
    assert (len(rows[0]), len(rows)) == (4096, 2560)

    # A square of 64 has to get along the neck that's painted at (2, 4) to (2, 6).
    neck = [row[256 : 4 * 256] for row in rows[5 * 256 : 6 * 256]]
    assert all("." * 64 in row for row in neck), "the western neck is too narrow"
