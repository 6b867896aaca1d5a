#!/usr/bin/env python3
"""Releases a program that imports the package, with a label type of its own and the `must` line
that README.md recommends.

An importer proves some of the package again, without proofs/found, so its release can fail even
though everything is proved here.
"""
import subprocess
import tempfile
from pathlib import Path

PROGRAM = """\
must only panic explicitly

import local/labelmap { Grid, Options, Passage }
import random

type Terrain = water | land

fn main() {
  var rng = random.new(7)
  passage = Passage<Terrain> { labels: [:land], width_percent: 50 }
  options = Options<Terrain> { passages: [passage], trim_spikes: true }
  map = labelmap.enlarge(Grid<Terrain>.of_rows([[:water, :land, :water]]), 2, edit rng, options)
  Console.print("{map.labels.width} by {map.labels.height}, {map.regions.size} regions")
}
"""

with tempfile.TemporaryDirectory() as folder:
    project = Path(folder) / "importer"
    subprocess.run(["stet", "new", project, "tool", "empty"], cwd=folder, check=True)
    subprocess.run(["stet", "add", Path.cwd(), "local/labelmap"], cwd=project, check=True)
    (project / "src/main.stet").write_text(PROGRAM)
    subprocess.run(["stet", "release"], cwd=project, check=True)
    assert subprocess.check_output([project / "out/main"], text=True) == "12 by 4, 3 regions\n"
