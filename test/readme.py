#!/usr/bin/env python3
# Checks README.md's examples against the built program, $PROGRAM. Each JSON block has to be a file
# in example/, and each text block has to be in the output of the command before it.
import os
import re
import subprocess
from pathlib import Path

project = Path(__file__).resolve().parent.parent
blocks = re.findall(r"^```(\w+)\n(.*?)^```$", (project / "README.md").read_text(), re.M | re.S)
files = [path.read_text() for path in (project / "example").iterdir()]
assert sorted(text for kind, text in blocks if kind == "json") == sorted(files)

shown = 0
for kind, text in blocks:
    if kind == "sh":
        command, *arguments = text.splitlines()[-1].split()
        assert command == "tmp/license-quote", command
        output = subprocess.run(
            [os.environ["PROGRAM"], *arguments],
            cwd=project, check=True, stdout=subprocess.PIPE, text=True,
        ).stdout
    elif kind == "text":
        assert text in output, text
        shown += 1

assert shown == 3, shown
