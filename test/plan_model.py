#!/usr/bin/env python3
"""Works out plans for a sample from what combine wrote, by the rules in README.md, and compares.

Its search shares no idea with the program's. It goes forward, and keeps the best choice for each
time taken and each second at which the latest pass ends.
"""
import glob
import random
import re

import tapes
from tapes import counter, run

BLOCKS = tapes.SAMPLE_SHAPE[0]
WEIGHTS = {"missing": BLOCKS, "flagged": 1, "doubtful": 1}
SETTINGS = [(1, 1, 0, 4), (2, 3, 20, 3), (4, 25, 5, 3), (4, 2, 150, 4), (8, 3, 20, 4)]


def places(paths):
    return [place for place, _ in tapes.with_places(tapes.read_frames(*paths))]


def clock(seconds):
    return f"{seconds // 3600}:{seconds // 60 % 60:02}:{seconds % 60:02}"


def with_need(passes, need, cue, banned):
    """A need and a pass are each a session, a first second, a last second and their damage."""
    if passes and need[1] - passes[-1][2] - 1 <= cue:
        session, first, last, damage = passes[-1]
        if banned.isdisjoint(range(last, need[1])):
            return passes[:-1] + [(session, first, max(last, need[2]), damage + need[3])]
    return passes + [need]


def time(passes, cue):
    return sum(cue + last - first + 1 for _, first, last, _ in passes)


def damage(passes):
    return sum(each[3] for each in passes)


def best_passes(needs, cue, seconds, banned):
    ranked = [(0, 0, [], [])]
    for need in needs:
        kept = {}
        for _, _, choice, passes in ranked:
            for is_chosen, after in ((False, passes), (True, with_need(passes, need, cue, banned))):
                key = (time(after, cue), after[-1][2] if after else None)
                rank = (damage(after), -key[0], choice + [is_chosen], after)
                if key[0] <= seconds:
                    kept[key] = max(kept.get(key, rank), rank)
        ranked = kept.values()
    return max(ranked)[3]


def expected_plan(rows, readings, captured, minutes, margin, cue, tries, spots):
    banned = {
        at
        for at, (number, second) in enumerate(readings)
        if any(number == own and start <= second <= end for own, start, end in spots)
    }
    needs, given_up, not_lined_up = [], 0, 0
    for session, number, start, end, why in rows:
        if session.startswith("unmatched/") or number == "?":
            not_lined_up += 1
            continue
        number, first, last = int(number), counter(start), counter(end)
        near = {(number, at) for at in range(first - 1, last + 2)}
        if sum(bool(near & own) for own in captured) >= tries:
            given_up += 1
            continue
        counts = re.findall(r"(\d+) (\w+)", why.replace(",", ""))
        needs.append((
            session,
            max(readings.index((number, first // 30)) - margin, 0),
            min(readings.index((number, last // 30)) + margin, len(readings) - 1),
            sum(int(count) * WEIGHTS[kind] for count, kind in counts),
        ))

    wanted = len(needs)
    needs = [need for need in needs if banned.isdisjoint(range(need[1], need[2] + 1))]
    avoided = f", {wanted - len(needs)} avoided" if spots else ""

    everything = []
    for need in needs:
        everything = with_need(everything, need, cue, banned)

    passes = best_passes(needs, cue, minutes * 60, banned)
    assert all(banned.isdisjoint(range(first, last + 1)) for _, first, last, _ in passes)
    shown = [f"{number} {clock(second)}" for number, second in readings]
    table = [f"{name} {shown[first]} {shown[last]} {own:,}" for name, first, last, own in passes]
    return (["Session Run From Run To Damage", *table, ""] if table else []) + [
        f"Damage reached: {damage(passes):,} of {damage(needs):,}",
        f"Time: {clock(time(passes, cue))}",
        f"Time to reach it all: {clock(time(everything, cue))}",
        f"Stretches left out: {given_up} given up, {not_lined_up} not lined up{avoided}",
    ]


def draw_spots(rng, readings):
    """A spot is a run, a first second and a last second, which may be past the run's end."""
    starts = rng.sample(readings, rng.choice([3, 10, 30]))
    return [(number, at, at + rng.choice([0, 0, 0, 1, 5, 100])) for number, at in starts]


def main():
    run("sample", "--out", "in", "--seconds", 900, "--seed", 3)
    captures = sorted(glob.glob("in/capture-*.tape"))
    report = run("combine", *captures, "--out", "out")
    rows = re.findall(r"^(\S+\.tape) +([\d?]+) +([\d:]{10}) +([\d:]{10}) +(.*)", report, re.M)
    last_counters = dict(places(sorted(glob.glob("out/*.tape"))))
    readings = [(n, at) for n, last in last_counters.items() for at in range(last // 30 + 1)]
    captured = [set(places([path])) for path in captures]
    assert len(rows) > 50 and len(last_counters) > 1

    rng = random.Random(1)
    cases = [(*settings, []) for settings in SETTINGS]
    cases += [(*settings, draw_spots(rng, readings)) for settings in SETTINGS]
    for minutes, margin, cue, tries, spots in cases:
        options = ["--minutes", minutes, "--margin", margin, "--cue", cue, "--tries", tries]
        for number, start, end in spots:
            options += ["--avoid", f"{number},{clock(start)},{clock(end)}"]
        plan = [" ".join(line.split()) for line in run("plan", *captures, *options).splitlines()]
        expected = expected_plan(rows, readings, captured, minutes, margin, cue, tries, spots)
        assert plan == expected, (options, plan, expected)


main()
