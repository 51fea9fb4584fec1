#!/usr/bin/env python3
"""Runs the built program on generated companies, and checks the rules against what it prints."""
import json
import os
import random
import re
import subprocess
from decimal import Decimal

SKILLS = ["lifts", "tilts", "signing", "floor", "speech"]


def generate(rng, dancer_count, piece_sizes):
    dancers = [
        {
            "name": f"D{number}",
            "mode": rng.choice(["wheelchair", "standing"]),
            "hours_per_minute": rng.randint(25, 300) / 100,
            "skills": rng.sample(SKILLS, 3),
        }
        for number in range(dancer_count)
    ]

    def part_for(dancer):
        return {
            "name": f"P{dancer['name']}",
            "dancer": dancer["name"],
            "minutes": rng.randint(1, 20),
            "only": rng.choice([None, dancer["mode"]]),
            "needs": rng.sample(dancer["skills"], rng.randint(0, 2)),
            "known_by": [rng.choice(dancers)["name"]] if rng.random() < 0.2 else [],
        }

    pieces = [
        {"name": f"Piece {number}", "parts": [part_for(d) for d in rng.sample(dancers, size)]}
        for number, size in enumerate(piece_sizes)
    ]
    return {"dancers": dancers, "pieces": pieces}


def is_able(dancer, part):
    return part["only"] in (None, dancer["mode"]) and all(s in dancer["skills"] for s in part["needs"])


def rows_of(table):
    lines = [line for line in table.splitlines() if not line.startswith("==")]
    return [re.split(r"  +", line) for line in lines[1:]]


def replay(chain, absent, dancers, parts, learners):
    """Acts out a printed recasting, and returns the parts that changed hands."""
    if chain.startswith("NO COVER"):
        return set()
    moves = {part: name for name, part in re.findall(r"(\w+) (?:takes|moves to) (\w+)", chain)}
    for part, name in moves.items():
        assert is_able(dancers[name], parts[part]) and learners[part] == name, chain
    cast = {moves.get(name, part["dancer"]) for name, part in parts.items()}
    assert len(cast) == len(parts) and absent not in cast, chain
    return set(moves)


def audit_piece(dancers, piece, lessons, absences):
    """Returns the absences that each plan covers, and the old, the core and the new hours."""
    parts = {part["name"]: part for part in piece["parts"]}
    assert [row[0] for row in absences] == [part["dancer"] for part in piece["parts"]]
    old_learners, new_learners = ({row[0]: row[column] for row in lessons} for column in (2, 4))

    core, stuck, old_count = set(), set(), 0
    for absent, old_chain, new_chain in absences:
        used = replay(new_chain, absent, dancers, parts, new_learners)
        if not used:
            stuck.add(absent)
        if replay(old_chain, absent, dancers, parts, old_learners):
            assert used, f"{piece['name']} lost its cover for {absent}"
            core |= used
            old_count += 1

    # A gap can't be helped if the uncovered dancers are the only ones who can do their parts.
    for part in piece["parts"]:
        if part["dancer"] in stuck:
            assert all(name in stuck for name in dancers if is_able(dancers[name], part)), part

    old_hours, new_hours = (sum(Decimal(r[c]) for r in lessons if r[c] != "-") for c in (3, 5))
    core_hours = sum(Decimal(row[5]) for row in lessons if row[0] in core)
    assert core_hours <= old_hours, piece["name"]
    return old_count, len(parts) - len(stuck), old_hours, core_hours, new_hours


def audit(company):
    with open("company.json", "w") as file:
        json.dump(company, file)
    tables = subprocess.check_output([os.environ["PROGRAM"], "company.json"], text=True).split("\n\n")
    dancers = {dancer["name"]: dancer for dancer in company["dancers"]}
    results = [
        audit_piece(dancers, piece, rows_of(tables[2 * at]), rows_of(tables[2 * at + 1]))
        for at, piece in enumerate(company["pieces"])
    ]

    old_count, new_count, old_hours, core_hours, new_hours = map(sum, zip(*results))
    assert [row[1:] for row in rows_of(tables[-2])] == [
        [str(old_count), str(new_count)],
        [f"{old_hours:.2f}", f"{core_hours:.2f}"],
        ["-", f"{new_hours - core_hours:.2f}"],
        [f"{old_hours:.2f}", f"{new_hours:.2f}"],
    ], tables[-2]


rng = random.Random(1)
for _ in range(10):
    audit(generate(rng, 12, [rng.randint(6, 12) for _ in range(100)]))
audit(generate(rng, 1000, [998]))  # far larger than any real company
