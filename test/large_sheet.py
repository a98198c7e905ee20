#!/usr/bin/env python3
"""Gives the built program 100,000 phones as a spreadsheet saves them, with notes and blank rows."""

import sys
from pathlib import Path

sys.dont_write_bytecode = True
import program
from drawing import random_crate
from shop import EXAMPLE_WORKSHOP

ARGUMENTS = [EXAMPLE_WORKSHOP, "--rounds", "0"]

plain = random_crate(100_000)
header, *rows = plain.read_text().replace(",", ";").splitlines()
note = '"rysy, wgniecenia\nekran z Orzel X; sprawdzony\nzalany, suszony"'
text = f"{header};uwagi (rysy, zalanie, blokada, kabel, inne);\r\n"
text += "".join(f"{row};{note}; \r\n; ;\r\n" for row in rows)
Path("sheet.csv").write_bytes(text.encode())

expected = program.plan(*ARGUMENTS, plain, "--rest", "plain_rest.csv", timeout=60)
found = program.plan(*ARGUMENTS, "sheet.csv", "--rest", "rest.csv", timeout=60)
assert found.text == expected.text
assert Path("rest.csv").read_bytes() == Path("plain_rest.csv").read_bytes()

# Each phone and its blank row take four lines.
line = 2 + 4 * len(rows)
Path("stray.csv").write_bytes(f'{text}A;Orzel X;;"rysa;\r\nB;Orzel X;;6.1";\r\n'.encode())
refused = program.run(*ARGUMENTS, "stray.csv", "--rest", "unsaved.csv", timeout=60)
assert refused.returncode == 2 and refused.stdout == "" and not Path("unsaved.csv").exists()
assert "stray.csv: " in refused.stderr and refused.stderr.endswith(f"line {line}\n"), refused.stderr
