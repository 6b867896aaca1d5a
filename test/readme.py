#!/usr/bin/env python3
"""Runs README.md's example in a new project, and checks that it prints what README.md shows."""
import re
import subprocess
import tempfile
from pathlib import Path

readme = Path("README.md").read_text()
[program] = re.findall(r"```stet\n(.*?)```", readme, re.DOTALL)
[shown] = re.findall(r"```text\n(.*?)```", readme, re.DOTALL)

with tempfile.TemporaryDirectory() as folder:
    project = Path(folder) / "example"
    subprocess.run(["stet", "new", project, "tool", "empty"], cwd=folder, check=True)
    subprocess.run(["stet", "add", Path.cwd(), "local/labelmap"], cwd=project, check=True)
    (project / "src/main.stet").write_text(program)
    printed = subprocess.check_output(["stet", "run", "src/main.stet"], cwd=project, text=True)
    assert printed == shown, f"the example printed:\n{printed}"
