#!/usr/bin/env python3
"""Runs each example in README.md that shows its output, and checks that the built program prints just that."""
import pathlib
import re
import subprocess

readme = (pathlib.Path(__file__).parent.parent / "README.md").read_text()
examples = re.findall(r"^```console\n\$ tmp/main (.*?)\n(.*?)^```$", readme, re.MULTILINE | re.DOTALL)
assert examples, "README.md should have an example"

for arguments, shown in examples:
    ran = subprocess.run(f'"$PROGRAM" {arguments}', shell=True, capture_output=True, text=True, check=True)
    assert (ran.stdout, ran.stderr) == (shown, ""), f"tmp/main {arguments} prints:\n{ran.stderr}{ran.stdout}"
