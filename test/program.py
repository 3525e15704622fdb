# What the scripts that plan large jobs share. It isn't a script itself.
import json
import os
import subprocess
from pathlib import Path

STOPPED = "The search stopped early, so moving one fault might make room for another."


def report_for(job, *options, path="job.json"):
    """Writes the job file, runs the built program on it, and returns the report."""
    Path(path).write_text(json.dumps(job))
    command = [os.environ["PROGRAM"], path, *options]
    return subprocess.run(command, check=True, stdout=subprocess.PIPE, text=True, timeout=120).stdout
