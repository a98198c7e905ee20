#!/usr/bin/env python3
"""Gives the built program 100,000 phones as a spreadsheet saves them, with notes and blank rows."""

import os
import subprocess
import sys
from pathlib import Path

sys.dont_write_bytecode = True
from shop import ROOT, random_crate


def run(*arguments):
    command = [os.environ["PROGRAM"], ROOT / "examples/workshop.json", "--rounds", "0", *arguments]
    return subprocess.run(command, capture_output=True, encoding="utf-8", timeout=60)


plain = random_crate(100_000)
header, *rows = plain.read_text().replace(",", ";").splitlines()
note = '"rysy, wgniecenia\nekran z Orzel X; sprawdzony\nzalany, suszony"'
text = f"{header};uwagi (rysy, zalanie, blokada, kabel, inne);\r\n"
text += "".join(f"{row};{note}; \r\n; ;\r\n" for row in rows)
Path("sheet.csv").write_bytes(text.encode())

expected, found = run(plain, "--rest", "plain_rest.csv"), run("sheet.csv", "--rest", "rest.csv")
assert expected.returncode == 0 and found.returncode == 0, (expected.stderr, found.stderr)
assert found.stdout == expected.stdout
assert Path("rest.csv").read_bytes() == Path("plain_rest.csv").read_bytes()

# Each phone and its blank row take four lines.
line = 2 + 4 * len(rows)
Path("stray.csv").write_bytes(f'{text}A;Orzel X;;"rysa;\r\nB;Orzel X;;6.1";\r\n'.encode())
refused = run("stray.csv", "--rest", "unsaved.csv")
assert refused.returncode == 2 and refused.stdout == "" and not Path("unsaved.csv").exists()
assert "stray.csv: " in refused.stderr and refused.stderr.endswith(f"line {line}\n"), refused.stderr
