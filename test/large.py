#!/usr/bin/env python3
# Runs a company's worth of contacts through the built program, under every kind of fault.
import os
import subprocess

COUNT = 2000

lines = [
    "book server",
    "book handset name=12 email=0 phones=2 upper ascii plain-numbers",
    "book car name=8 email=0 phones=1",
    "book laptop",
    "faults loss=30 duplicates=20 delay=5 crashes=10",
]
for i in range(COUNT):
    lines.append(f'add server c{i} name="Zoë{i} Montgomery-Smythe" email=z{i}@example.com'
                 f" phone=1-{i} phone=2-{i} phone=3-{i}")
lines.append("settle")
for i in range(COUNT):
    lines.append(f"change-phone handset c{i} 2{i} 9{i}")
    lines.append(f"remove-phone car c{i} 1-{i}")
    if i % 100 == 0:
        lines.append("run 1")
lines.append("settle")

output = subprocess.run([os.environ["PROGRAM"]], input="\n".join(lines).encode(),
                        stdout=subprocess.PIPE, check=True).stdout.decode()
assert "in sync" in output.splitlines()[0]


def book_words(name):
    """Returns the words of a book's cards, without the two lines of its heading."""
    section = output.split(f"\nBook {name} ")[1].split("\n\n")[0]
    return " ".join(section.splitlines()[2:]).split()


def expect_book(name, card):
    expected = " ".join(f"c{i} {card(i)}" for i in sorted(range(COUNT), key=str))
    assert book_words(name) == expected.split(), name


def full(i):
    return f"name Zoë{i} Montgomery-Smythe email z{i}@example.com phone 9{i} phone 3-{i}"


expect_book("server", full)
expect_book("laptop", full)
expect_book("handset", lambda i: f"name {f'ZOE{i} MONTGOMERY'[:12]} phone 9{i} phone 3{i}")
expect_book("car", lambda i: f"name {f'Zoë{i} Montgomery'[:8]} phone 9{i}")
assert f"Edits lifted: {3 * COUNT}\n" in output
