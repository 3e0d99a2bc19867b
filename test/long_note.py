#!/usr/bin/env python3
# Edits a very long note in an ASCII book, which would take far too long if each of its words were
# compared with every other.
import os
import subprocess

COUNT = 100_000

note = " ".join(f"Sørn{i}" for i in range(COUNT))
meant = " ".join(f"Søren{i}" for i in range(COUNT)) + " and Bob"
typed = meant.replace("ø", "?")
lines = [
    "book server",
    "book handset ascii",
    f'add server a note="{note}"',
    "settle",
    f'set handset a note="{typed}"',
    "settle",
]
output = subprocess.run([os.environ["PROGRAM"]], input="\n".join(lines).encode(),
                        stdout=subprocess.PIPE, check=True, timeout=60).stdout.decode()
assert "in sync" in output.splitlines()[0]
assert f"  a  note  {meant}\n" in output

# The same note is cut inside its last word, and added to at both ends once the limits are lifted.
shown = note.replace("ø", "?")[:-2]
lines = [
    "book server",
    f"book handset note={len(shown)} ascii",
    f'add server a note="{note}"',
    "settle",
    "limits handset",
    f'set handset a note="Олег {shown}, 山田"',
    "settle",
]
output = subprocess.run([os.environ["PROGRAM"]], input="\n".join(lines).encode(),
                        stdout=subprocess.PIPE, check=True, timeout=60).stdout.decode()
assert "in sync" in output.splitlines()[0]
assert f"  a  note  Олег {note}, 山田\n" in output
