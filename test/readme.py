#!/usr/bin/env python3
"""Runs README.md's examples on the built server, and checks what they're said to show."""
import os
import re
import shlex
import shutil
import subprocess
import sys
from pathlib import Path

if not shutil.which("curl"):
    Path(os.environ["SKIP_FILE"]).write_text("The examples need curl.")
    sys.exit()

readme = (Path(__file__).parent.parent / "README.md").read_text()
examples = "".join(re.findall(r"^```sh\n(.*?)^```", readme, re.M | re.S))

# Each "# Shows TEXT" is echoed, so that it follows the output that it's about.
script = re.sub(r"^# Shows .*", lambda line: "echo " + shlex.quote(line[0]), examples, flags=re.M)

server = subprocess.Popen(
    [os.environ["PROGRAM"]], env=os.environ | {"JOIN_CODE": "studio-secret"}, stdout=subprocess.PIPE
)
try:
    server.stdout.readline()  # It's ready.
    printed = subprocess.check_output(["bash", "-euc", script], text=True, timeout=60)
finally:
    server.terminate()
    server.wait()

checked = 0
for output, promises in re.findall(r"(.*?)((?:^# Shows [^\n]*\n)+)", printed, re.M | re.S):
    for promise in promises.splitlines():
        assert promise.removeprefix("# Shows ") in output, (promise, output)
        checked += 1
assert checked == readme.count("# Shows ") > 0
