#!/usr/bin/env python3
"""Sits the test: solves the built program's questions from their pictures, and checks their keys.

This shares no code with the program. It sees only what a student and a tutor would.
"""
import os
import re
import shutil
import subprocess
import xml.etree.ElementTree as xml
from collections import defaultdict
from itertools import combinations, pairwise, product

SHAPES = {0: "circle", 3: "triangle", 4: "square", 5: "pentagon", 6: "hexagon", 10: "star", 12: "cross"}
SHADINGS = ["white", "dotted", "striped", "cross-hatched", "black"]
PLACES = [
    ["top left", "top middle", "top right"],
    ["middle left", "center", "middle right"],
    ["bottom left", "bottom middle", "bottom right"],
]
FEATURES = ["shape", "count", "places", "shading"]
TALLIES = [features for size in range(1, 5) for features in combinations(FEATURES, size)]
LINES = {"row": [(0, 1, 2), (3, 4, 5), (6, 7, 8)], "column": [(0, 3, 6), (1, 4, 7), (2, 5, 8)]}


# Reading the pictures.

def groups(element, name):
    return [g for g in element.iter() if g.get("class") == name]


def offset(element):
    x, y = re.fullmatch(r"translate\((\d+) (\d+)\)", element.get("transform")).groups()
    return int(x), int(y)


def tag(element):
    return element.tag.split("}")[-1]


def texts(element):
    return [t.text for t in element.iter() if tag(t) == "text"]


def read_panel(element):
    [(frame, figures)] = groups(element, "panel")
    size = int(frame.get("width"))
    places = frozenset((3 * y // size, 3 * x // size) for x, y in map(offset, figures))
    assert len(places) == len(figures) > 0
    [corners] = {len(figure[0].get("points", "").split()) for figure in figures}
    shading = SHADINGS.index(re.sub(r"url\(#|\)", "", figures.get("fill")))

    # A paper draws a texture over each white figure, in place of a fill.
    [textures] = {tuple(use.get("href") for use in figure.iter("use")) for figure in figures}
    for texture in textures:
        assert shading == 0
        shading = SHADINGS.index(texture[1:])
    return {"shape": corners, "count": len(places), "places": places, "shading": shading}


def cells(page):
    [square] = groups(page, "square")
    return sorted(square, key=lambda cell: offset(cell)[::-1])


def read_square(page):
    return [read_panel(cell) for cell in cells(page) if groups(cell, "panel")]


def is_framed(element):
    return any(
        part.get("stroke") not in (None, "black") or float(part.get("stroke-width", 0)) > 4
        for part in element.iter()
    )


# The rules. Each takes the three lines of a finished square.

def every_line(test):
    return lambda lines: all(test(*line) for line in lines)


def steps(lines):
    return {line[i + 1] - line[i] for line in lines for i in (0, 1)}


def clockwise(places):
    return {(column, 2 - row) for row, column in places}


ANY = {
    "same": every_line(lambda a, b, c: a == b == c),
    "one of each": lambda lines: all(len(set(l)) == 3 and set(l) == set(lines[0]) for l in lines),
}
ORDERED = ANY | {"steady": lambda lines: len(steps(lines)) == 1 and steps(lines) != {0}}
NUMBERS = ORDERED | {
    "sum": every_line(lambda a, b, c: a + b == c),
    "difference": every_line(lambda a, b, c: a - b == c),
}
SETS = ANY | {
    "overlay": every_line(lambda a, b, c: a | b == c),
    "cancel": every_line(lambda a, b, c: a ^ b == c),
    "common": every_line(lambda a, b, c: a & b == c),
    "erase": every_line(lambda a, b, c: a - b == c),
    "turn": every_line(lambda a, b, c: clockwise(a) == b and clockwise(b) == c),
}
RULES = {"shape": NUMBERS, "count": NUMBERS, "places": SETS, "shading": ORDERED}
ALL_SETS = [frozenset(divmod(i, 3) for i in range(9) if bits >> i & 1) for bits in range(512)]


def lines_of(values, direction):
    return [[values[i] for i in line] for line in LINES[direction]]


def predictions(visible, feature):
    """Tries every value under every rule, including values that no panel could show."""
    values = [panel[feature] for panel in visible]
    return {
        value
        for direction in LINES
        for holds in RULES[feature].values()
        if holds(lines_of(values + [None], direction)[:2])
        for value in (ALL_SETS if feature == "places" else range(-30, 31))
        if holds(lines_of(values + [value], direction))
    }


def solve(visible, choices):
    right = set(choices)
    for feature in FEATURES:
        predicted = predictions(visible, feature)
        assert len(predicted) <= 1, f"the rules disagree about the {feature}"
        for value in predicted:
            right = {letter for letter in right if choices[letter][feature] == value}
    assert len(right) == 1, f"{len(right)} choices are right"
    return right.pop()


READINGS = {
    "the same total": lambda lines: len({sum(line) for line in lines}) == 1,
    "its own steady step": every_line(lambda a, b, c: b - a == c - b),
    "the same two steps": lambda lines: len({(b - a, c - b) for a, b, c in lines}) == 1,
}

# These are only tried where the key has a rule about their feature.
OWN_READINGS = {
    "count": {
        "the first plus a fixed number": lambda lines: len({c - a for a, _, c in lines}) == 1,
        "the second plus a fixed number": lambda lines: len({c - b for _, b, c in lines}) == 1,
    },
    "places": {
        "the first mirrored left to right": every_line(lambda a, _, c: {(y, 2 - x) for y, x in a} == c),
        "the second mirrored left to right": every_line(lambda _, b, c: {(y, 2 - x) for y, x in b} == c),
        "the first mirrored top to bottom": every_line(lambda a, _, c: {(2 - y, x) for y, x in a} == c),
        "the second mirrored top to bottom": every_line(lambda _, b, c: {(2 - y, x) for y, x in b} == c),
    },
}


def check_no_second_answer(visible, choices, answer, feature, readings):
    """Puts each wrong value in the gap, and sees whether a student could argue for it."""
    for value in {choice[feature] for choice in choices} - {answer[feature]}:
        values = [panel[feature] for panel in visible] + [value]
        for direction, (words, holds) in product(LINES, readings.items()):
            assert not holds(lines_of(values, direction)), f"with {value}, every {direction} has {words}"


def favorites(choices, among, features):
    """The choices whose features are the most common among some panels."""
    scores = {
        letter: sum(panel[f] == choice[f] for panel in among for f in features)
        for letter, choice in choices.items()
    }
    return {letter for letter in scores if scores[letter] == max(scores.values())}


# Reading the key.

def listed(words):
    return " and ".join(filter(None, [", ".join(words[:-1]), words[-1]]))


def named(feature, value):
    if feature == "places":
        return listed([PLACES[row][column] for row, column in sorted(value)])
    if feature == "shape":
        return f"a {SHAPES[value]}"
    return SHADINGS[value] if feature == "shading" else str(value)


WORDINGS = {
    "stays the same": "same",
    "each appear once": "one of each",
    r"(?:gains|gets|up by) (?P<up>\d)(?! steps? lighter)": "steady",
    r"(?:loses|gets|down by) (?P<down>\d)(?! steps? darker)": "steady",
    "first plus the second": "sum",
    "first minus the second": "difference",
    "wherever either": "overlay",
    "that meet cancel": "cancel",
    "only where both": "common",
    "except where the second": "erase",
    "quarter turn clockwise": "turn",
}
SUBJECTS = (
    dict.fromkeys(["shape", "side", *(f"a {shape}" for shape in SHAPES.values())], "shape")
    | dict.fromkeys(["count", "number of figures"], "count")
    | dict.fromkeys(["figures at", "arrangement"], "places")
    | dict.fromkeys(["shading", *SHADINGS], "shading")
)


def check_sentences(feature, words, square):
    """Returns the rule that the words state, by its name on the command line, and its direction."""
    direction = {"Along each row": "row", "Down each column": "column"}[words.split(",")[0]]
    lines = lines_of([panel[feature] for panel in square], direction)
    [(match, rule)] = [(m, rule) for w, rule in WORDINGS.items() if (m := re.search(w, words))]
    assert RULES[feature][rule](lines), words
    assert set(re.findall(r"\b(?:row|column)\b", words)) == {direction}, words
    assert {SUBJECTS[word] for word in SUBJECTS if word in words} == {feature}, words
    if rule == "steady" and feature == "shading":
        assert f"(light to dark: {', '.join(SHADINGS)})" in words, words
    if rule == "steady":
        assert steps(lines) == {int(match[1]) * (1 if match.lastgroup == "up" else -1)}, words
        rule = "increase" if match.lastgroup == "up" else "decrease"
    if rule == "one of each":
        assert listed([named(feature, value) for value in sorted(lines[0])]) in words, words
    a, b, c = (named(feature, value) for value in lines[2])
    assert words.endswith(f" {c}."), words
    assert rule == "same" or feature == "places" or f" has {a} and then {b}, so" in words, words
    return rule.replace(" ", "-"), direction


def fault(feature, has, needs):
    if feature != "places":
        return f"{feature.title()}: {named(feature, has)}, not {named(feature, needs)}."
    extra, lacking = (named(feature, s) if s else None for s in (has - needs, needs - has))
    if extra and lacking:
        return f"Places: a figure at the {extra}, not at the {lacking}."
    return f"Places: an extra figure at the {extra}." if extra else f"Places: no figure at the {lacking}."


def check_key(key, visible, choices, letter):
    answer = choices[letter]
    assert read_square(key) == visible + [answer]
    assert [is_framed(cell) for cell in cells(key)] == [False] * 8 + [True]

    [divider] = [part for part in key if tag(part) == "line"]
    [column] = [part for part in key if groups(part, "rule")]
    baselines = [offset(column)[1] + int(line.get("y")) for rule in column for line in rule]
    assert all(below - above >= 15 for above, below in pairwise(baselines)), "the lines overlap"
    assert baselines[-1] + 4 < int(divider.get("y1")), "the rules run into the dividing line"

    stated = {}
    for title, *lines in map(texts, groups(key, "rule")):
        stated[title.lower()] = check_sentences(title.lower(), " ".join(lines), visible + [answer])
    assert list(stated) in (["shape", "count", "shading"], ["shape", "places", "shading"])

    for (each, choice), element in zip(choices.items(), groups(key, "choice"), strict=True):
        summary, *lines = texts(element)
        faults = [fault(f, choice[f], answer[f]) for f in stated if choice[f] != answer[f]]
        assert read_panel(element) == choice
        assert is_framed(element) == (each == letter)
        assert len(lines) <= 5, "the text runs past its picture"
        if each == letter:
            assert summary == f"{each} is right"
        else:
            assert summary.startswith(f"{each} breaks {len(faults)} rule") and faults
            assert " ".join(lines) == " ".join(faults)
    return stated


# The other rules in NOTES.md.

PIPS = [
    "... .o. ...", "o.. ... ..o", "o.. .o. ..o", "o.o ... o.o", "o.o .o. o.o",
    "o.o o.o o.o", "o.o ooo o.o", "ooo o.o ooo", "ooo ooo ooo",
]
DRAWINGS = {}


def check_gives_nothing_away(sheet, name, kind):
    """In files of one kind, equal panels are always drawn alike, and the rest is the same but for its name."""
    for panel in groups(sheet, "panel"):
        drawing = [(part.tag, dict(part.attrib), part.text, part.tail) for part in panel.iter()]
        assert DRAWINGS.setdefault((kind, *read_panel(panel).values()), drawing) == drawing
        panel.clear()
    rest = xml.tostring(sheet, "unicode").replace(name, "NAME")
    assert DRAWINGS.setdefault(kind, rest) == rest, "this sheet has something that others don't"


def check_fairness(visible, choices, answer, stated):
    breaks = [sum(choice[f] != answer[f] for f in stated) for choice in choices]
    assert sorted(breaks) == [0, 1, 1, 1, 2, 2, 2, 3]
    if "count" in stated:
        assert all(abs(choice["count"] - answer["count"]) <= 2 for choice in choices)
        for panel in [*visible, *choices]:
            pips = PIPS[panel["count"] - 1]
            assert panel["places"] == {divmod(i, 4) for i, mark in enumerate(pips) if mark == "o"}
    else:
        for choice in choices:
            assert len(choice["places"] - answer["places"]) <= 1 >= len(answer["places"] - choice["places"])
    if stated["shape"][0] == stated["shading"][0] == "one-of-each":
        assert len({(panel["shape"], panel["shading"]) for panel in visible}) > 3


def check_question(sheet, key, printed):
    visible = read_square(sheet)
    choices = {texts(g)[0]: read_panel(g) for g in groups(sheet, "choice")}
    assert len(visible) == 8 and "".join(choices) == "ABCDEFGH"
    assert texts(cells(sheet)[8]) == ["?"]

    letter = solve(visible, choices)
    assert letter == printed
    check_no_second_answer(visible, choices.values(), choices[letter], "count", READINGS)
    for features in TALLIES:
        assert favorites(choices, choices.values(), features) == set(choices)
        assert favorites(choices, visible, features) != {letter}, features
    stated = check_key(key, visible, choices, letter)
    for feature in stated.keys() & OWN_READINGS.keys():
        check_no_second_answer(visible, choices.values(), choices[letter], feature, OWN_READINGS[feature])
    check_fairness(visible, choices.values(), choices[letter], stated)
    return tuple(tuple(panel.values()) for panel in visible), stated.values()


def check_loose(name, printed):
    sheet, key = (xml.parse(f"out/{name}-{part}.svg").getroot() for part in ["question", "key"])
    assert texts(sheet)[1].startswith(f"Question {name}.")
    assert texts(key)[:2] == [f"The answer is {printed}", f"Key to question {name}"]
    square, rules = check_question(sheet, key, printed)
    check_gives_nothing_away(sheet, f"Question {name}", "sheet")
    return square, rules


# Asking for questions. These are the rules that README.md promises at each level.

BASIC = ["same", "one-of-each", "increase", "decrease"]
OVERLAYS = ["overlay", "cancel", "common", "erase"]
OPTIONS = {"shape": BASIC, "count": [*BASIC, "sum", "difference", *OVERLAYS, "turn"], "shading": BASIC}
LEVELS = {
    "easy": (BASIC[:2], ["one-of-each", "increase", "decrease"], BASIC[:2]),
    "medium": (BASIC, ["increase", "decrease", "sum", "overlay"], BASIC),
    "hard": (BASIC[1:], ["sum", "difference", *OVERLAYS, "turn"], BASIC[1:]),
}


def naming(names):
    return [word for option, name in zip(OPTIONS, names) if name for word in (f"--{option}", name)]


def run(arguments):
    return subprocess.check_output([os.environ["PROGRAM"], *arguments], text=True).splitlines()


def sit(count, seed, level, names=(None, None, None)):
    """Checks a set of questions, and returns the rules that their keys state for each option."""
    arguments = ["out", "-n", str(count), "--seed", str(seed), "--level", level, *naming(names)]
    answers = run(arguments)
    assert len(answers) == count

    stated, first_with = defaultdict(set), {}
    for number, line in enumerate(answers, 1):
        try:
            square, rules = check_loose(*line.split())
            earlier = first_with.setdefault(square, number)
            assert earlier == number or number > 200, f"question {earlier} has the same square"
            for option, rule in zip(OPTIONS, rules, strict=True):
                stated[option].add(rule)
        except Exception:
            print(f"question {line} failed, from: {' '.join(arguments)}")
            raise
    shutil.rmtree("out")
    return stated


def promised(level, names=(None, None, None)):
    directions = list(LINES) if level == "hard" else ["row"]
    return {
        option: set(product([name] if name else rules, directions))
        for option, name, rules in zip(OPTIONS, names, LEVELS[level])
    }


# Papers.

TAGS = set("html head meta title style body svg defs clipPath path use g rect circle polygon line text".split())


def read_booklet(name, part):
    """Returns a file and its pages, which have to be labeled, self-contained, and black and white."""
    root = xml.parse(f"out/{name}-{part}.html").getroot()
    defined = {f"#{element.get('id')}": element for element in root.find(".//defs")}
    assert not re.search(r"url|@import", root.find("head/style").text)
    for element in root.iter():
        assert element.tag in TAGS
        assert {element.get("fill"), element.get("stroke")} <= {None, "none", "black", "white"}
        assert element.get("href") in [None, *defined]
    for outline, texture in root.iterfind(".//g[@clip-path]/.."):
        [cutter] = defined[texture.get("clip-path")[4:-1]]
        assert cutter.attrib == outline.attrib, "a texture is cut to another shape"

    pages = groups(root, "page")
    for number, page in enumerate(pages, 1):
        assert texts(page)[-2:] == [name, f"Page {number} of {len(pages)}"]
    return root, pages


def sit_paper(mix, seed, names=(None, None, None)):
    arguments = ["out", "--paper", ",".join(map(str, mix)), "--seed", str(seed), *naming(names)]
    printed = run(arguments)
    name, total = "{}-paper-{}-{}-{}".format(seed, *mix), sum(mix)
    assert sorted(os.listdir("out")) == [f"{name}-key.html", f"{name}-questions.html"]
    paper, (front, *pages) = read_booklet(name, "questions")
    _, (marking, *keys) = read_booklet(name, "key")
    assert printed == [
        f"{name}-questions.html: {total} question{'s' * (total > 1)} on {len(pages) + 1} pages",
        f"{name}-key.html: {len(keys) + 1} pages",
    ]
    assert list(map(texts, groups(front, "form-line"))) == [[str(i + 1), *"ABCDEFGH"] for i in range(total)]
    assert [len(groups(page, "question")) for page in pages] == [2] * (total // 2) + [1] * (total % 2)
    assert texts(*groups(marking, "scores")) == [f"{level.title()} __ / {n}" for level, n in zip(LEVELS, mix) if n]

    levels = [level for level, share in zip(LEVELS, mix) for _ in range(share)]
    questions = zip(levels, groups(paper, "question"), groups(marking, "marking-line"), keys, strict=True)
    squares, dealt = set(), defaultdict(list)
    for number, (level, sheet, line, key) in enumerate(questions, 1):
        try:
            letter = texts(line)[1]
            square, rules = check_question(sheet, key, letter)
            marked = [rule + " (columns)" * (direction == "column") for rule, direction in rules]
            assert texts(sheet)[0] == f"Question {number}"
            assert texts(line) == [str(number), letter, level, *marked]
            assert texts(key)[:2] == [f"Key to question {number}", f"The answer is {letter}"]
            assert all(rule in allowed for rule, allowed in zip(rules, promised(level, names).values()))
            assert square not in squares
        except Exception:
            print(f"question {number} failed, from: {' '.join(arguments)}")
            raise
        squares.add(square)
        _, (count_rule, _), _ = rules
        dealt[level].append(count_rule)

    for level, counts in dealt.items():
        size = len(LEVELS[level][1])
        rounds = [counts[start:start + size] for start in range(0, len(counts), size)]
        assert names[1] or all(len(set(each)) == len(each) for each in rounds), arguments
    check_gives_nothing_away(paper, name, f"paper of {total}")
    shutil.rmtree("out")


# Each level has all of its rules, and no others.
for seed, level in enumerate(LEVELS):
    assert sit(500, seed, level) == promised(level), level

# So does each named rule, in both directions.
for option, rules in OPTIONS.items():
    for rule in rules:
        names = [rule if each == option else None for each in OPTIONS]
        assert sit(30, 3, "hard", names)[option] == promised("hard", names)[option], names

# These sets have the fewest squares to choose from, so they're the likeliest to repeat one.
for rule in ["increase", "decrease"]:
    assert sit(200, 7, "medium", [rule] * 3) == promised("medium", [rule] * 3), rule

# A turn can seldom be read as a mirror, but the first square that's found for 87-018 can.
sit(30, 87, "hard", [None, "turn", None])

# Every combination of a level and named rules keeps to them.
for level, *names in product(LEVELS, *([None, *rules] for rules in OPTIONS.values())):
    stated = sit(1, 4, level, names)
    assert all(stated[option] <= rules for option, rules in promised(level, names).items()), (level, names)

# Papers of one length differ only in their name and panels, whatever their levels and rules.
for seed, mix in enumerate([(5, 10, 5), (9, 0, 11), (0, 0, 7), (3, 4, 0), (1, 0, 0), (0, 0, 1), (0, 0, 60)]):
    sit_paper(mix, seed)
sit_paper((20, 20, 20), 2**63 - 1, ["increase"] * 3)
for option, rules in OPTIONS.items():
    for rule in rules:
        sit_paper((2, 2, 3), 7, [rule if each == option else None for each in OPTIONS])
