"""Reads what the program prints for a plan."""

import re
from fractions import Fraction

LAYOUT = re.compile(
    r"(?P<instructions>.*?)(?:^LIMITS\n(?P<limits>.+)\n)?"
    r"^PROFIT +Old plan +Chosen plan\n(?P<table>.*?)\n\n(?P<verdict>[^\n]*)\n"
    r"(?:\nLEFT OUT OF THE OLD PLAN, FOR LACK OF A PART\n  (?P<part>[^\n]+)\n)?"
    r"(?:\nLEFT OUT OF THE OLD PLAN, FOR LACK OF TIME OR CASH\n  (?P<time_or_cash>[^\n]+)\n)?",
    re.DOTALL | re.MULTILINE,
)


class Printout:
    def __init__(self, text):
        found = LAYOUT.fullmatch(text)
        assert found, f"this isn't a plan: {text[:200]}"
        self.text = text
        self.sections = read_sections(found["instructions"])
        self.limits = found["limits"] or ""
        self.old_column, self.chosen_column = read_columns(found["table"])
        self.old_profit, self.chosen_profit = (
            column["Profit (zł)"] for column in (self.old_column, self.chosen_column)
        )
        self.verdict = found["verdict"]
        self.lacking_a_part = read_ids(found["part"])
        self.lacking_time_or_cash = read_ids(found["time_or_cash"])

    def sold(self):
        """The ids of the phones that the chosen plan sells."""
        entries = self.sections.get("REPAIR AND SELL", []) + self.sections.get("SELL AS IS", [])
        return {heading.split(" (")[0] for heading, *_ in entries}


def read_sections(instructions):
    """Returns each section's entries by its title. An entry is a heading and then its steps."""
    sections = {}
    for section in instructions.split("\n\n")[:-1]:
        title, *entries = re.split(r"\n  (?! )", section)
        assert entries and title not in sections, title
        sections[title] = [entry.split("\n    ") for entry in entries]
    return sections


def read_columns(table):
    rows = [line.strip().rsplit(maxsplit=2) for line in table.splitlines()]
    return [{row[0]: read_figure(row[0], row[column]) for row in rows} for column in (1, 2)]


def read_figure(title, cell):
    assert re.fullmatch(r"-?\d+\.\d\d" if title.endswith("(zł)") else r"\d+", cell), (title, cell)
    return Fraction(cell)


def read_ids(line):
    return line.split(", ") if line else []
