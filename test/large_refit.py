#!/usr/bin/env python3
# Takes a handset's room away and gives it back, with an unnoticed edit on each of 20,000 cards.
import os
import subprocess

COUNT = 20_000

lines = ["book server", "book handset name=30"]
for i in range(COUNT):
    lines.append(f'add server c{i} name="Zoë{i} Montgomery-Smythe" phone=1-{i} phone=2-{i}')
lines += ["settle", "crash handset"]
lines += [f"set handset c{i} note=Gate{i}" for i in range(COUNT)]
lines += ["limits handset name=12 note=0 phones=1 upper ascii plain-numbers", "limits handset"]
for i in range(COUNT):
    shown = f"ZOE{i} MONTGOMERY"[:12]
    lines.append(f'set handset c{i} name="Chloé {shown.split()[1]}"')
lines += ["restart handset", "settle", "show cards"]

output = subprocess.run([os.environ["PROGRAM"]], input="\n".join(lines).encode(),
                        stdout=subprocess.PIPE, check=True, timeout=60).stdout.decode()
cards = " ".join(f"c{i} name Chloé Montgomery-Smythe note Gate{i} phone 1-{i} phone 2-{i}"
                 for i in sorted(range(COUNT), key=str))
assert output.split() == f"Book server (no limits) {cards} Book handset (no limits) {cards}".split()
