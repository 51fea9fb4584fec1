#!/usr/bin/env python3
"""Builds the program with another module in the stand-in's place, and has that answer in odd ways.

A fake of the port can't show this, since its answers already have Stet's types.
"""
import json
import shutil
import subprocess
from pathlib import Path

# Its answers are Python expressions, which the company file passes in as the part's needs.
MODULE = """
import sys
from decimal import Decimal
from fractions import Fraction

def price_list(dancers, part):
    return eval(part["needs"][0])

def choose_understudies(parts, price_lists):
    return [eval(part["needs"][1]) for part in parts]
"""


def build():
    project = Path(__file__).resolve().parent.parent
    shutil.copytree(project / "src", "src", ignore=shutil.ignore_patterns("*.tests", "*.fakes"))
    for name in ["package.stet", "requirements.txt"]:
        shutil.copy(project / name, name)
    Path("legacy").mkdir()
    Path("legacy/understudies.py").write_text(MODULE)
    subprocess.run(["stet", "build", "--dev", "-o", "tmp/main"], check=True)


def run(price="2", able="'Sam'", understudy="'Sam'"):
    """Plans Ann's solo, which Sam could learn. Returns the exit code, the report and the message."""
    needs = [f"{{'Ann': 0, {able}: {price}}}", understudy]
    part = {"name": "Lead", "dancer": "Ann", "minutes": 1, "needs": needs}
    company = {
        "dancers": [{"name": name, "mode": "standing"} for name in ["Ann", "Sam"]],
        "pieces": [{"name": "Solo", "parts": [part]}],
    }
    Path("in").write_text(json.dumps(company))
    done = subprocess.run(["tmp/main", "in"], capture_output=True, text=True)
    return done.returncode, done.stdout, done.stderr


def expect_hours(price, hours):
    code, report, message = run(price)
    assert (code, message) == (0, ""), f"{price} gave exit code {code}: {message}"
    assert report.splitlines()[2].split() == ["Lead", "Ann", "Sam", hours, "Sam", hours], report


def expect_refusal(message, **answer):
    outcome = run(**answer)
    assert outcome == (1, "", f"understudies: in: Solo: {message}\n"), f"{answer} gave {outcome}"


def odd_price(shown):
    return f"Sam's price for Lead is {shown}, which isn't a number with at most two decimal places"


build()

# A price is taken exactly or refused, whatever kind of number it is. It's never rounded.
for kind in ["float", "Decimal", "Fraction"]:
    for hours in ["0.00", "0.07", "0.29", "4.50", "999999.99", "1000000.00"]:
        expect_hours(f"{kind}('{hours}')", hours)
    for hours in ["-0.01", "1000000.01", "1e30"]:
        message = "Sam's price for Lead isn't from 0 to a million hours"
        expect_refusal(message, price=f"{kind}('{hours}')")

expect_hours("4", "4.00")
expect_hours("Decimal('4.500')", "4.50")
for price, shown in {
    "Decimal('0.125')": "0.125",
    "Decimal('1.00000000000000000000000000000001')": "1.00000000000000000000000000000001",
    "0.1 + 0.2": "0.30000000000000004",
    "Fraction(1, 3)": "1/3",
    "float('inf')": "inf",
    "Decimal('NaN')": "NaN",
    "None": "None",
    "True": "True",
    "[4]": "[4]",
    "'soon'": "soon",
}.items():
    expect_refusal(odd_price(shown), price=price)

for name in ["7", "False", "('Sam', 2)", "b'Sam'"]:
    expect_refusal(f"the old module listed {name}, who isn't in the company", able=name)
    message = f"the old module gave Lead to {name}, who isn't both able and spare"
    expect_refusal(message, understudy=name)

expect_refusal("ZeroDivisionError: division by zero", price="1 / 0")
expect_refusal("the old module quit: nobody is free", understudy="sys.exit('nobody is free')")
expect_refusal("the old module quit: 0", price="sys.exit(0)")
