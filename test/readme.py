#!/usr/bin/env python3
"""Runs README.md's examples in order, and checks the profile that it says they print."""
import os
import pathlib
import re
import shutil
import subprocess
import sys

from client import SETUP_CODE, serving

if not shutil.which("curl"):
    pathlib.Path(os.environ["SKIP_FILE"]).write_text("The examples need curl.")
    sys.exit()

readme = (pathlib.Path(__file__).parent.parent / "README.md").read_text()
[profile] = re.findall(r"```csv\n(.*?)```", readme, re.DOTALL)

# This script starts the server itself, on its own port.
examples = [each for each in re.findall(r"```sh\n(.*?)```", readme, re.DOTALL) if "curl" in each]
commands = "printf '\\0'\n".join(examples).replace("127.0.0.1:8080", os.environ["URL"])
stop_at_a_refusal = 'set -euo pipefail; curl() { command curl --fail --show-error "$@"; }\n'

with serving():
    printed = subprocess.run(
        ["bash", "-c", stop_at_a_refusal + commands],
        env={**os.environ, "SETUP_CODE": SETUP_CODE},
        stdout=subprocess.PIPE,
        text=True,
        check=True,
    ).stdout

# A NUL separates what each example printed.
assert profile in printed.split("\0"), printed
