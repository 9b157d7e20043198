#!/usr/bin/env python3
"""Runs README.md's example. Each block has to print the JSON that's quoted in the text above it."""
import os
import re
import subprocess
from pathlib import Path

readme = (Path(__file__).resolve().parent.parent / "README.md").read_text()
steps = re.findall(r"([^\n]+)\n\n```sh\n(.*?)```", readme, re.DOTALL)
assert steps, "README.md has no example"
script = "echo NEXT\n".join(block for _, block in steps).replace(":8080", f":{os.environ['PORT']}")

settings = {**os.environ, "ADMIN_TOKEN": "the-admin-token-for-this-script"}
server = subprocess.Popen([os.environ["PROGRAM"]], env=settings)
try:
    wait = ["curl", "-s", "--retry", "30", "--retry-delay", "1", "--retry-connrefused"]
    subprocess.run(wait + [f"{os.environ['URL']}/healthz"], check=True, stdout=subprocess.DEVNULL)
    printed = subprocess.check_output(["sh", "-ec", script], env=settings, text=True, timeout=60)
finally:
    server.terminate()
    server.wait()

assert '"error"' not in printed, printed
for (text, _), replies in zip(steps, printed.split("NEXT\n"), strict=True):
    for expected in re.findall(r'`(".*?)`', text):
        assert expected in replies, (expected, replies)
