#!/usr/bin/env python3
"""Signs up many projects, each with a choice and then a gift. Every choice spreads the gift before
it, and that mustn't take longer for all the projects that the gift never reaches."""
import json
import subprocess
from harness import RUN, start

PROJECTS = 50_000

start()
feed = []
for n in range(PROJECTS):
    choice = {"type": "choice", "id": f"c{n}", "project": f"p{n}", "passes": {f"lib{n % 50}": 100}}
    gift = {"type": "gift", "id": f"g{n}", "project": f"p{n}", "amount": 5}
    feed += [json.dumps(choice), json.dumps(gift)]

run = subprocess.run(RUN, input="\n".join(feed), capture_output=True, text=True, timeout=30)
assert run.returncode == 0 and run.stdout.count("recorded") == len(feed), run.stderr[-500:]
