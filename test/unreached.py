#!/usr/bin/env python3
"""Signs up many projects, each with a choice and then a gift. Every choice spreads the gift before
it, and that mustn't take longer for all the projects that the gift never reaches."""
import json
import random
import subprocess
from harness import RUN, start

PROJECTS = 50_000
rng = random.Random(1)


def all_to_a_library(project):
    return {f"lib{project % 50}": 100}


def within_its_four(project):
    """Draws quarters for a group of four, which makes chains, and loops both closed and open."""
    passes = {}
    for _ in range(rng.choice([0, 1, 2, 3, 4, 4, 4, 4])):
        name = f"p{project - project % 4 + rng.randrange(4)}"
        passes[name] = passes.get(name, 0) + 25
    return passes


start()
for choose in [within_its_four, all_to_a_library]:
    feed = []

    def add(kind, project, **fields):
        record = {"type": kind, "id": f"{choose.__name__}{len(feed)}", "project": f"p{project}"}
        feed.append(json.dumps({**record, **fields}))

    for project in range(PROJECTS):
        add("choice", project, passes=choose(project))
        add("gift", rng.randint(0, project), amount=5)

    # This takes about a second.
    run = subprocess.run(RUN, input="\n".join(feed), capture_output=True, text=True, timeout=30)
    assert run.returncode == 0 and run.stdout.count("recorded") == len(feed), run.stderr[-500:]
