# Runs the built program, $PROGRAM, for the Python scripts in this folder. It has no #! line, since
# it isn't a test itself.
import json
import os
import subprocess
import tempfile
from pathlib import Path


def run_quote(inventory, products, owned=None, options=()):
    """Writes the input as JSON in a scratch folder, and runs the program on it, which has to
    succeed. Returns what it printed, and the CPU seconds that it took."""
    with tempfile.TemporaryDirectory() as scratch:
        def written(name, value):
            Path(scratch, name).write_text(json.dumps(value))
            return name

        command = [os.environ["PROGRAM"], *options]
        if owned is not None:
            command += ["--owned", written("owned.json", owned)]
        command.append(written("inventory.json", inventory))
        command.append(written("terms.json", {"products": products}))

        before = children_seconds()
        done = subprocess.run(command, cwd=scratch, check=True, stdout=subprocess.PIPE, text=True)
        return done.stdout, children_seconds() - before


def children_seconds():
    times = os.times()
    return times.children_user + times.children_system
