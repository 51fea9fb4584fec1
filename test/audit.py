#!/usr/bin/env python3
"""Runs the built program on generated companies, and checks the rules against what it prints.

The only thing taken from the report is who the new learners are. The prices, the old plan and all
that follows from them are worked out again from the company, by the rules in README.md. This mustn't
import the program's Python, or a slip there would be in both.

Likewise, the only thing taken from a sheet is which of those learners it chose. A cast list is
worked out from the report's or the sheet's learners, apart from its choice between casts that tie.

The checks are at the end of the file, and every function whose name starts with `check_` is run.
"""
import itertools
import json
import math
import os
import random
import re
import subprocess
import sys
import unicodedata
from collections import Counter
from fractions import Fraction
from pathlib import Path

SKILLS = ["lifts", "tilts", "signing", "floor", "speech"]


def run(company, *options):
    """Returns what the program prints for a company."""
    Path("company.json").write_text(json.dumps(company))
    return subprocess.check_output([os.environ["PROGRAM"], "company.json", *options], text=True)


def generate(rng, dancer_count, piece_sizes):
    dancers = [
        {
            "name": f"D{number}",
            "mode": rng.choice(["wheelchair", "standing"]),
            "hours_per_minute": rng.randint(25, 300) / 100,
            "skills": rng.sample(SKILLS, 3),
        }
        for number in range(dancer_count)
    ]

    def part_for(dancer):
        return {
            "name": f"P{dancer['name']}",
            "dancer": dancer["name"],
            "minutes": rng.randint(1, 20),
            "only": rng.choice([None, dancer["mode"]]),
            "needs": rng.sample(dancer["skills"], rng.randint(0, 2)),
            "known_by": [rng.choice(dancers)["name"]] if rng.random() < 0.2 else [],
        }

    pieces = [
        {"name": f"Piece {number}", "parts": [part_for(d) for d in rng.sample(dancers, size)]}
        for number, size in enumerate(piece_sizes)
    ]
    return {"dancers": dancers, "pieces": pieces}


def rehearse(rng, company, most):
    """Has up to `most` dancers know each part, whether or not they're able to perform it."""
    for piece in company["pieces"]:
        for part in piece["parts"]:
            part["known_by"] = [d["name"] for d in rng.sample(company["dancers"], rng.randint(0, most))]
    return company


def is_able(dancer, part):
    return part["only"] in (None, dancer["mode"]) and all(s in dancer["skills"] for s in part["needs"])


def price(dancer, part, usual_dancer):
    """Returns the hours to learn a part, in hundredths."""
    if dancer["name"] in part["known_by"]:
        return 0
    hours = Fraction(str(part["minutes"])) * Fraction(str(dancer["hours_per_minute"]))
    if dancer["mode"] != usual_dancer["mode"]:
        hours += hours / 2
    return 25 * math.ceil(4 * hours)


def hours_text(hundredths):
    return f"{hundredths // 100}.{hundredths % 100:02}"


def rows_of(table):
    return [re.split(r"  +", line) for line in table.splitlines()]


class Piece:
    """A piece of the company file. A plan for it maps each part that's learned to its learner."""

    def __init__(self, dancers, entry):
        self.name, self.dancers = entry["name"], dancers
        self.parts = {part["name"]: part for part in entry["parts"]}
        self.cast = {part["name"]: part["dancer"] for part in entry["parts"]}
        self.part_of = {dancer: part for part, dancer in self.cast.items()}

    def able(self, part):
        return [name for name, dancer in self.dancers.items() if is_able(dancer, self.parts[part])]

    def price(self, part, name):
        assert is_able(self.dancers[name], self.parts[part]), (self.name, part, name)
        return price(self.dancers[name], self.parts[part], self.dancers[self.cast[part]])

    def hours(self, plan):
        return sum(self.price(part, name) for part, name in plan.items())

    def old_plan(self):
        plan = {}
        for part in self.parts:
            if spares := [name for name in self.able(part) if name not in self.part_of]:
                plan[part] = min(spares, key=lambda name: self.price(part, name))
        return plan

    def chain(self, plan, vacant):
        """Returns the moves that refill a part, and none at all if the plan can't."""
        absent, moves = self.cast[vacant], {}
        while vacant in plan and vacant not in moves:
            moves[vacant] = plan[vacant]
            vacant = self.part_of.get(plan[vacant])
        on_stage = set((self.cast | moves).values())
        return moves if len(on_stage) == len(self.parts) and absent not in on_stage else {}

    def knows(self, part, name):
        return name == self.cast[part] or name in self.parts[part]["known_by"]

    def rehearsed_parts(self):
        """Returns the parts that can be refilled just by able dancers who know what they'd take."""
        freed = set()
        while more := {
            part
            for part in self.parts.keys() - freed
            for name in self.parts[part]["known_by"]
            if is_able(self.dancers[name], self.parts[part])
            and (name not in self.part_of or self.part_of[name] in freed)
        }:
            freed |= more
        return freed

    def expect_rehearsed_cover(self, plan):
        for absent in self.rehearsed_parts():
            moves = self.chain(plan, absent)
            is_kept = moves and all(self.knows(part, name) for part, name in moves.items())
            assert is_kept, f"{self.name}: the rehearsed cover for {absent} was thrown away"

    def cast_without(self, plan, away):
        """Hands a part to its learner whenever its dancer is away or needed elsewhere."""
        cast, vacant = dict(self.cast), [self.part_of[name] for name in away if name in self.part_of]
        while vacant:
            part = vacant.pop()
            name = plan.get(part)
            has_moved = any(cast[other] == name != self.cast[other] for other in cast)
            if name is None or name in away or has_moved:
                return None
            cast[part] = name
            if name in self.part_of:
                vacant.append(self.part_of[name])
        return cast

    def candidates(self, plan, part):
        return {name for name in self.able(part) if self.knows(part, name) or name == plan.get(part)}

    def fewest_changes(self, plan, away):
        """Tries every set of dancers, one part after another. Returns None if there's no cast."""
        fewest = {frozenset(): 0}
        for part, usual in self.cast.items():
            here, before, fewest = self.candidates(plan, part) - set(away), fewest, {}
            for on_stage, count in before.items():
                for name in here - on_stage:
                    more, changes = on_stage | {name}, count + (name != usual)
                    fewest[more] = min(changes, fewest.get(more, changes))
        return min(fewest.values(), default=None)

    def chain_text(self, moves):
        return ", ".join(
            f"{name} {'moves to' if name in self.part_of else 'takes'} {part}"
            for part, name in moves.items()
        )

    def obstacle(self, part):
        is_alone = self.able(part) == [self.cast[part]]
        return "NO COVER: nobody " + ("else is able" if is_alone else "able can be freed")

    def lesson_cells(self, plan, part):
        return [plan[part], hours_text(self.price(part, plan[part]))] if part in plan else ["-", "-"]


def expect_table(table, expected):
    for row, expected_row in zip(rows_of(table), expected, strict=True):
        assert row == expected_row, f"printed {row}, expected {expected_row}"


def new_plan_in(lesson_table):
    return {row[0]: row[4] for row in rows_of(lesson_table)[2:] if row[4] != "-"}


def sheet_plan_in(table):
    return {row[0]: row[2] for row in rows_of(table)[2:] if row[2] != "-"}


def audit_report_piece(piece, lesson_table, absence_table):
    """Returns the piece's totals, and the dancers whom the old and the new plans can't do without."""
    old_plan = piece.old_plan()
    new_plan = new_plan_in(lesson_table)
    old_chains = {part: piece.chain(old_plan, part) for part in piece.parts}
    new_chains = {part: piece.chain(new_plan, part) for part in piece.parts}
    old_gaps = [piece.cast[part] for part in piece.parts if not old_chains[part]]
    new_gaps = [piece.cast[part] for part in piece.parts if not new_chains[part]]
    core = {moved: name for part in old_plan for moved, name in new_chains[part].items()}

    assert set(new_gaps) <= set(old_gaps), f"{piece.name} lost cover"
    assert piece.hours(core) <= piece.hours(old_plan), f"{piece.name}'s old cover got dearer"
    piece.expect_rehearsed_cover(new_plan)

    lessons = [[f"== {piece.name} =="], ["Part", "Dancer", "Old learner", "Hours", "New learner", "Hours"]]
    absences = [["Away", "Old plan", "New plan"]]
    for part, dancer in piece.cast.items():
        row = [part, dancer, *piece.lesson_cells(old_plan, part), *piece.lesson_cells(new_plan, part)]
        if part in new_plan and part not in core:
            assert new_chains[part] and not old_chains[part], f"{piece.name}: {part} adds no cover"
            row.append("for new cover")
        lessons.append(row)

        after = piece.chain_text(new_chains[part])
        if not after:
            # A gap can't be helped if the uncovered dancers are the only ones who can do their parts.
            assert set(piece.able(part)) <= set(new_gaps), f"{piece.name}: {part} could be covered"
            after = piece.obstacle(part)
        absences.append([dancer, piece.chain_text(old_chains[part]) or "NO COVER", after])

    expect_table(lesson_table, lessons)
    expect_table(absence_table, absences)
    totals = Counter(
        absences=len(piece.parts),
        old=piece.hours(old_plan),
        core=piece.hours(core),
        new=piece.hours(new_plan),
    )
    return totals, old_gaps, new_gaps


def verdict(plan_name, gaps):
    if not gaps:
        return f"The {plan_name} plan covers any one dancer's absence.\n"
    return f"The {plan_name} plan can't do without {', '.join(dict.fromkeys(gaps))}.\n"


def worth_checking(company):
    """Returns the report's last section, which is empty if there's nothing to point out."""
    lines = []
    parts = [part for piece in company["pieces"] for part in piece["parts"]]
    for skill in dict.fromkeys(skill for dancer in company["dancers"] for skill in dancer["skills"]):
        if not any(skill in part["needs"] for part in parts):
            names = [dancer["name"] for dancer in company["dancers"] if skill in dancer["skills"]]
            lines.append(f'No part needs the skill "{marked(skill)}" ({", ".join(names)}).\n')
    dancers = {dancer["name"]: dancer for dancer in company["dancers"]}
    for piece in company["pieces"]:
        for part in piece["parts"]:
            lines += [
                f"{piece['name']}: {name} knows {part['name']}, but isn't listed as able to perform it.\n"
                for name in dict.fromkeys(part["known_by"])
                if not is_able(dancers[name], part)
            ]
    return "\n== Worth checking ==\n" + "".join(lines) if lines else ""


def audit_report(company):
    """Checks every line of a company's report, and returns the report."""
    report = run(company)
    ending = worth_checking(company)
    assert report.endswith(ending), f"expected the report to end with {ending}"
    *tables, totals_table, verdicts = report.removesuffix(ending).split("\n\n")

    dancers = {dancer["name"]: dancer for dancer in company["dancers"]}
    totals, old_gaps, new_gaps = Counter(), [], []
    for entry, lessons, absences in zip(company["pieces"], tables[::2], tables[1::2], strict=True):
        piece_totals, old, new = audit_report_piece(Piece(dancers, entry), lessons, absences)
        totals += piece_totals
        old_gaps += old
        new_gaps += new

    count = totals["absences"]
    expect_table(totals_table, [
        ["== All pieces =="],
        ["", "Old plan", "New plan"],
        [f"Absences covered, of {count}", str(count - len(old_gaps)), str(count - len(new_gaps))],
        ["Hours for the old cover", hours_text(totals["old"]), hours_text(totals["core"])],
        ["Hours for new cover", "-", hours_text(totals["new"] - totals["core"])],
        ["Hours in all", hours_text(totals["old"]), hours_text(totals["new"])],
    ])
    assert verdicts == verdict("old", old_gaps) + verdict("new", new_gaps), verdicts
    return report


def audit_sheet_piece(piece, old, new, table):
    """Checks a piece's table on a sheet, and returns the plan that it shows."""
    plan = sheet_plan_in(table)
    piece.expect_rehearsed_cover(plan)
    rows = [[f"== {piece.name} =="], ["Part", "Dancer", "Learner", "Hours", "When away"]]
    for part, dancer in piece.cast.items():
        away = piece.chain_text(piece.chain(plan, part))
        if part in plan:
            assert away and plan[part] in (old.get(part), new[part]), f"{piece.name}: {part}"
        else:
            away = "NO COVER: too few hours" if part in new else piece.obstacle(part)
        rows.append([part, dancer, *piece.lesson_cells(plan, part), away])
    expect_table(table, rows)
    return plan


def plus(score, other):
    return tuple(a + b for a, b in zip(score, other))


class Sheets:
    """A company's sheets, for any hours.

    A choice of lessons has a score, and a greater one is better. It's the old cover kept, then the
    new cover added, then minus the hours, and then minus the lessons that aren't in the new plan.
    """

    def __init__(self, company):
        report = audit_report(company)
        self.company = company
        self.printed = []  # every sheet that has been audited
        self.ending = worth_checking(company)
        self.dancers = {dancer["name"]: dancer for dancer in company["dancers"]}
        self.pieces = [
            (piece, piece.old_plan(), new_plan_in(table))
            for entry, table in zip(company["pieces"], report.split("\n\n")[::2])
            for piece in [Piece(self.dancers, entry)]
        ]
        self.core_hours = int(100 * Fraction(re.search(r"old cover +\S+ +(\S+)", report)[1]))
        self.whole = self.total([new for _, _, new in self.pieces])

    @staticmethod
    def score(piece, old, new, plan):
        kept = sum(part in old for part in plan)
        departures = sum(name != new[part] for part, name in plan.items())
        return kept, len(plan) - kept, -piece.hours(plan), -departures

    def total(self, plans):
        scores = [self.score(*piece, plan) for piece, plan in zip(self.pieces, plans, strict=True)]
        return tuple(map(sum, zip(*scores)))

    def best_scores(self):
        """Tries everything in each piece, and returns the best score for each amount of cover."""
        totals = [(0, 0, 0, 0)]
        for piece, old, new in self.pieces:
            scores = set()
            for names in itertools.product(*({None, old.get(part), new[part]} for part in new)):
                plan = {part: name for part, name in zip(new, names) if name}
                if all(piece.chain(plan, part) for part in plan):
                    scores.add(self.score(piece, old, new, plan))
            sums = sorted(plus(total, score) for total in totals for score in scores)
            totals = list({score[:2]: score for score in sums}.values())
        return totals

    def audit_sheet(self, hours):
        """Checks a sheet's lines. Returns its score, and the hours that it says would do better."""
        sheet = run(self.company, "--hours", hours_text(hours))
        self.printed.append(sheet)
        assert sheet.endswith(self.ending), f"expected the sheet to end with {self.ending}"
        *tables, totals = sheet.removesuffix(self.ending).split("\n\n")
        plans = [audit_sheet_piece(*piece, tables.pop(0)) for piece in self.pieces]

        learners = []
        for name in self.dancers:
            lessons = [
                (piece.price(part, name), f"{part} ({piece.name})")
                for (piece, _, _), plan in zip(self.pieces, plans)
                for part in piece.parts
                if plan.get(part) == name and piece.price(part, name)
            ]
            if lessons:
                prices, parts = zip(*lessons)
                learners.append([name, hours_text(sum(prices)), ", ".join(parts)])
        if learners:
            expect_table(tables.pop(), [["== Who learns what =="], ["Dancer", "Hours", "Parts"], *learners])
        assert not tables, tables

        score = self.total(plans)
        assert -score[2] <= hours, f"{-score[2]} hundredths don't fit in {hours}"
        expected = (
            f"== All pieces ==\nHours used: {hours_text(-score[2])} of {hours_text(hours)}\n"
            f"Old cover kept: {score[0]} of {sum(len(old) for _, old, _ in self.pieces)}\n"
            f"New cover added: {score[1]} of {self.whole[1]}\n"
        )
        better = None
        if score[:2] != self.whole[:2]:
            better = int(100 * Fraction(re.search(r"With (\S+)", totals)[1]))
            expected += f"With {hours_text(better)} hours, it could do better.\n"
        assert totals == expected, totals
        return score, better

    def audit_promises(self):
        """Checks what's promised at any size, without knowing the best choice."""
        assert self.audit_sheet(self.core_hours)[0][0] == self.whole[0], "some old cover was lost"
        assert self.audit_sheet(-self.whole[2]) == (self.whole, None), "this isn't the new plan"
        score, better = self.audit_sheet(self.core_hours // 2)
        if better is not None:
            assert self.audit_sheet(better - 1)[0] == score and self.audit_sheet(better)[0][:2] > score[:2]


def audit_cast_list(company, plans, away, options=()):
    """Checks every line of a cast list. Returns the kinds of section that it had."""
    absences = [f"--away={name}" for name in away]
    printed = run(company, *options, *absences)
    if len(away) > 1:
        again = run(company, *options, *reversed(absences))
        assert again == printed, "the order of --away changed the cast list"
    ending = worth_checking(company)
    assert printed.endswith(ending), f"expected the cast list to end with {ending}"
    *sections, totals = printed.removesuffix(ending).split("\n\n")

    dancers = {dancer["name"]: dancer for dancer in company["dancers"]}
    kinds, going_on = set(), 0
    for entry, plan, section in zip(company["pieces"], plans, sections, strict=True):
        piece = Piece(dancers, entry)
        missing = [name for name in piece.cast.values() if name in away]
        cast = piece.cast_without(plan, set(away))
        if cast is None and (fewest := piece.fewest_changes(plan, away)) is not None:
            assert "CAN'T GO ON" not in section, f"{piece.name} could go on with {fewest} changes"
            cast = {part: row[1] for part, row in zip(piece.parts, rows_of(section)[2:])}
            assert all(name in piece.candidates(plan, part) for part, name in cast.items()), section
            assert sum(name != piece.cast[part] for part, name in cast.items()) == fewest, section
            kinds.add("saved")
        if cast is None:
            named = re.fullmatch(f"== {piece.name} ==\nCAN'T GO ON with (.*) away\\.", section)[1].split(", ")
            assert piece.fewest_changes(plan, named) is None, f"those who aren't named could save {section}"
            on_call = set().union(*(piece.candidates(plan, part) for part in piece.parts))
            others = [name for name in dancers if name in away and name in on_call - set(missing)]
            assert named == missing + others, section
            is_clash = all(piece.chain(plan, piece.part_of[name]) for name in missing)
            kinds.add("clash" if is_clash else "gap")
            continue

        assert len(set(cast.values()) - set(away)) == len(cast), f"{piece.name} is miscast"
        rows = [[f"== {piece.name} =="], ["Part", "Tonight", "Usually"]]
        for part, name in cast.items():
            assert is_able(dancers[name], piece.parts[part]), (piece.name, part, name)
            rows.append([part, name] if name == piece.cast[part] else [part, name, piece.cast[part]])
        for part, name in cast.items():
            if not piece.knows(part, name):
                rows.append([f"{name} has yet to learn {part}."])
                kinds.add("yet to learn")
            elif name != piece.cast[part]:
                kinds.add("learned")
        expect_table(section, rows)
        kinds.add(["usual", "one away", "several away"][min(len(missing), 2)])
        going_on += 1

    assert totals == f"== All pieces ==\nPieces that can go on: {going_on} of {len(plans)}\n", totals
    return kinds


def new_plans_in(company, report):
    return [new_plan_in(table) for table in report.split("\n\n")[: 2 * len(company["pieces"]) : 2]]


def marked(name):
    is_right_to_left = any(c.isalpha() and unicodedata.bidirectional(c) in ("R", "AL") for c in name)
    return f"\u200e{name}\u200e" if is_right_to_left else name


def audit_marks(rng, company, options):
    """Checks that giving names other scripts adds just the marks, wherever they're printed.

    Each name and skill is first put between two Qs, by which it can be found in any output.
    """
    name_pattern = rf"\b(P?D\d+|Piece \d+|{'|'.join(SKILLS)}|unneeded)\b"
    plain = re.sub(name_pattern, r"Q\1Q", json.dumps([company, options]))
    ends = {name: rng.choices("QЖ.٣אبހߊ", k=2) for name in sorted(set(re.findall("Q(.*?)Q", plain)))}

    def renamed(found):
        return found[1].join(ends[found[1]])

    def output_for(text):
        company, options = json.loads(text)
        return run(company, *options)

    printed = output_for(re.sub("Q(.*?)Q", renamed, plain))
    expected = re.sub("Q(.*?)Q", lambda found: marked(renamed(found)), output_for(plain))
    for line, expected_line in zip(printed.split("\n"), expected.split("\n"), strict=True):
        assert line == expected_line, f"printed {line!a}, expected {expected_line!a}"
    return printed


def hardest_company(rng):
    """Half of the parts are dear old cover, and half are cheap new cover that only D0 can learn.

    So nearly every count of the one is worth keeping with every count of the other.
    """
    skills = [[f"S{n}" for n in range(15, 30)], *[[]] * 14, *([f"S{n}"] for n in range(15, 30)), *[[]] * 10]
    dancers = [
        {"name": f"D{n}", "mode": "standing", "hours_per_minute": 2 if n else 1, "skills": skills[n]}
        for n in range(40)
    ]

    def part(n):
        is_dear = 0 < n < 15
        return {
            "name": f"P{n}",
            "dancer": f"D{n}",
            "minutes": rng.randint(1000, 2000) if is_dear else rng.randint(1, 4) / 4,
            "only": None,
            "needs": skills[n] if n else [],
            "known_by": [],
        }

    pieces = [{"name": f"Piece {number}", "parts": [part(n) for n in range(30)]} for number in range(20)]
    return {"dancers": dancers, "pieces": pieces}


def expect_phrases(outputs, *phrases):
    """Makes sure that a check's companies reached the cases that it's for."""
    for phrase in phrases:
        assert any(phrase in output for output in outputs), f"no output had {phrase!r} to check"


def check_reports_of_many_pieces(rng):
    companies = [generate(rng, 12, [rng.randint(6, 12) for _ in range(100)]) for _ in range(10)]
    reports = [audit_report(company) for company in companies]
    expect_phrases(reports, "moves to", "  for new cover", "nobody else is able", "nobody able can be freed")


def check_verdicts(rng):
    """With a hundred pieces, neither plan can do without anyone. Only a small company tells them apart."""
    reports = [audit_report(generate(rng, 12, [size, size])) for size in range(1, 11)]
    for plan in ["old", "new"]:
        expect_phrases(reports, f"The {plan} plan covers", f"The {plan} plan can't")


def check_slips(rng):
    """Many dancers know each part, and some are in its list twice."""
    reports = []
    for size in range(1, 11):
        company = generate(rng, 12, [size, size])
        for piece in company["pieces"]:
            for part in piece["parts"]:
                part["known_by"] = [dancer["name"] for dancer in rng.choices(company["dancers"], k=6)]
        reports.append(audit_report(company))
    expect_phrases(reports, "No part needs the skill", "but isn't listed as able")


def check_largest_piece(rng):
    company = generate(rng, 1000, [998])  # far larger than any real company
    audit_cast_list(company, new_plans_in(company, audit_report(company)), ["D0"])


def check_small_sheets_against_every_choice(rng):
    printed = []
    for _ in range(4):
        sheets = Sheets(generate(rng, 9, [rng.randint(5, 8) for _ in range(8)]))
        sheets.audit_promises()
        scores = sheets.best_scores()
        for hours in [0, *(rng.randint(0, -sheets.whole[2]) for _ in range(3))]:
            best = max(score for score in scores if -score[2] <= hours)
            better = min((-score[2] for score in scores if score[:2] > best[:2]), default=None)
            assert sheets.audit_sheet(hours) == (best, better), f"expected {best} and {better} in {hours}"
        printed += sheets.printed
    expect_phrases(printed, "moves to", "too few hours", "nobody else is able", "nobody able can", "Worth checking")


def check_sheets_of_full_size(rng):
    """This is the size that has to be quick: forty dancers, in twenty pieces of thirty parts."""
    Sheets(generate(rng, 40, [30] * 20)).audit_promises()


def check_hardest_sheet_is_quick(rng):
    sheets = Sheets(hardest_company(rng))
    before = os.times().children_user
    assert sheets.audit_sheet(sheets.core_hours)[0][0] == 300, "some old cover was lost"
    seconds = os.times().children_user - before
    assert seconds < 10, f"the hardest sheet took {seconds} s of the processor"


def check_sheets_with_much_rehearsed(rng):
    """Free lessons tie, and some of them lead nowhere."""
    for most in [2, 4, 6]:
        sheets = Sheets(rehearse(rng, generate(rng, 10, [rng.randint(5, 9) for _ in range(100)]), most))
        sheets.audit_promises()
        sheets.audit_sheet(0)


def check_cast_lists(rng):
    kinds = set()
    for most in [1, 4]:
        company = rehearse(rng, generate(rng, 12, [rng.randint(1, 11) for _ in range(40)]), most)
        names = [dancer["name"] for dancer in company["dancers"]]
        new_plans = new_plans_in(company, audit_report(company))
        options = ["--hours", str(700 // most)]
        tables = run(company, *options).split("\n\n")[: len(new_plans)]
        sheet_plans = [sheet_plan_in(table) for table in tables]
        assert sheet_plans != new_plans, "the hours should be too few for the new plan"
        for away in [*([name] for name in names), *(rng.choices(names, k=k) for k in range(2, 8)), names]:
            kinds |= audit_cast_list(company, new_plans, away)
            kinds |= audit_cast_list(company, sheet_plans, away, options)
    expected = {"usual", "one away", "several away", "gap", "clash", "saved", "learned", "yet to learn"}
    assert kinds == expected, f"only {kinds} were checked"


def check_largest_piece_cast_afresh(_rng):
    """Two absences clash, and the only cast left has everyone move up by two parts."""
    parts = [
        {"name": f"P{n}", "dancer": f"D{n}", "minutes": 1, "known_by": [f"D{n + 1}", f"D{n + 2}"]}
        for n in range(998)
    ]
    dancers = [{"name": f"D{n}", "mode": "standing"} for n in range(1000)]
    company = {"dancers": dancers, "pieces": [{"name": "Ladder", "parts": parts}]}
    expect_table(run(company, "--away=D0", "--away=D1").split("\n\n")[0], [
        ["== Ladder =="],
        ["Part", "Tonight", "Usually"],
        *([f"P{n}", f"D{n + 2}", f"D{n}"] for n in range(998)),
    ])


def check_marks_in_every_output(rng):
    outputs = []
    for _ in range(4):
        company = rehearse(rng, generate(rng, 10, [rng.randint(3, 9) for _ in range(20)]), 2)
        company["dancers"][0]["skills"].append("unneeded")
        for options in [[], ["--hours", "200"], ["--away", "D1", "--away", "D2"]]:
            outputs.append(audit_marks(rng, company, options))
    expect_phrases(outputs, "can't do without", "Who learns what", "yet to learn", "CAN'T GO ON", "No part", "knows")


def check_marks_for_every_letter(_rng):
    """Python's own tables say which letters are written from right to left."""
    letters = [chr(code) for code in range(sys.maxunicode) if chr(code).isalpha()]
    skills = [f"{ord(letter)} {letter}" for letter in letters]
    for start in range(0, len(skills), 5000):
        ann = {"name": "Ann", "mode": "standing", "skills": skills[start:][:5000]}
        audit_report({"dancers": [ann], "pieces": []})


def main():
    for name, check in globals().items():
        if name.startswith("check_"):
            check(random.Random(name))  # Seeded by its name, so that no other check changes its inputs.


if __name__ == "__main__":
    main()
