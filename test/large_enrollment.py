#!/usr/bin/env python3
# Enrolls 5,000 cards among 20,000 contacts. They all share the switchboard's number, and their
# names begin alike, with a letter that the handset can't spell.
import os
import subprocess

CONTACTS = 20000
CARDS = 5000

lines = ["book server", "book handset name=24 email=0 phones=3 upper ascii plain-numbers unenrolled"]
for i in range(CONTACTS):
    lines.append(f'add server c{i:05} name="Łukasz Wałęsa {i:05} Montgomery"'
                 f" email=l{i}@example.com phone=555-0000 phone=1-{i}")
for i in range(CARDS):
    lines.append(f'add handset s{i:05} name="Łukasz Wałęsa {4 * i:05} Montgomery"'
                 f" phone=555-0000 phone=2-{i}")
lines += ["settle", "enroll handset server", "settle", "show cards"]

output = subprocess.run([os.environ["PROGRAM"]], input="\n".join(lines).encode(),
                        stdout=subprocess.PIPE, check=True, timeout=60).stdout.decode()
enrollment, server, handset = (section.splitlines()[1:] for section in output.split("\n\n"))

assert enrollment == [line for i in range(CARDS) for line in
                      (f"  s{i:05} matched c{4 * i:05}", f'    added phone "2{i}"')]


def expect_book(rows, card):
    expected = " ".join(f"c{i:05} {card(i)}" + (f" phone 2{i // 4}" if i % 4 == 0 else "")
                        for i in range(CONTACTS))
    assert " ".join(rows).split() == expected.split()


expect_book(server, lambda i: f"name Łukasz Wałęsa {i:05} Montgomery email l{i}@example.com"
                              f" phone 555-0000 phone 1-{i}")
expect_book(handset, lambda i: f"name ?UKASZ WA?ESA {i:05} MONT phone 5550000 phone 1{i}")
