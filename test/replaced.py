#!/usr/bin/env python3
# Runs the built program while its job file keeps being replaced by two jobs in turn, each of which
# names its own recording. Every run has to plan one of them whole, or be refused.
import os
import shutil
import subprocess
from concurrent.futures import ThreadPoolExecutor
from pathlib import Path

examples = Path(__file__).parent.parent / "examples"
kirkholm = (examples / "kirkholm.json").read_text()
jobs = [kirkholm, kirkholm.replace("kirkholm.csv", "other.csv").replace("Kirkholm", "Other")]
shutil.copy(examples / "kirkholm.csv", ".")
Path("other.csv").write_text("".join(Path("kirkholm.csv").read_text().splitlines(keepends=True)[:2]))


def replace_job(text):
    Path("next.json").write_text(text)
    os.replace("next.json", "job.json")


def run():
    result = subprocess.run([os.environ["PROGRAM"], "job.json"], capture_output=True, text=True, timeout=60)
    return result.returncode, result.stdout


whole = []
for text in jobs:
    replace_job(text)
    whole.append(run())
assert [code for code, _ in whole] == [0, 0]

with ThreadPoolExecutor(1) as pool:
    runs = pool.submit(lambda: {run() for _ in range(1_000)})
    while not runs.done():
        for text in jobs:
            replace_job(text)

for outcome in runs.result():
    assert outcome in [*whole, (2, "")], outcome
