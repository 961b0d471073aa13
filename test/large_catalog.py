#!/usr/bin/env python3
"""Checks a master with 500 faults against the largest catalog, with the built program."""
import os
import subprocess

DRIVES = [f"drive{number:02}" for number in range(25)]
DOORS = [f"door{number:02}" for number in range(20)]
CONTROLLERS = [f"controller{number:02}" for number in range(20)]
PAIRS = [f"drive={drive} and door={door}" for drive in DRIVES for door in DOORS]


def check(rows):
    with open("catalog.csv", "w") as catalog:
        catalog.write(f"drive,door,controller\n{rows}")
    command = [os.environ["PROGRAM"], "--check", "--catalog", "catalog.csv", "master.xml"]
    return subprocess.run(command, capture_output=True, text=True)


# Each pair of a drive and a door has a reference of its own, to what only one controller keeps.
with open("master.xml", "w") as master:
    master.write(f'<book><para id="a" condition="controller={CONTROLLERS[0]}"/>\n')
    master.writelines(f'<xref linkend="a" condition="{pair}"/>\n' for pair in PAIRS)
    master.write(f'<para condition="controller={",".join(CONTROLLERS)}"/></book>')

row = ",".join(f'"{",".join(types)}"' for types in [DRIVES, DOORS, CONTROLLERS]) + "\n"
expected = ["Elevators: 10000, withheld: 9500", "", "Reasons to withhold:"]
for line, pair in enumerate(PAIRS, 2):
    expected.append(f'  master.xml:{line}: xref points to para "a" on line 1, which is cut')
    expected.append(f"    for {pair} and controller={','.join(CONTROLLERS[1:])}")

outcome = check(row)
assert (outcome.returncode, outcome.stdout.splitlines()) == (1, expected), outcome

outcome = check(row + "one,more,elevator\n")
refusal = "manuals: catalog.csv:3: the catalog has over 10,000 elevators\n"
assert (outcome.returncode, outcome.stdout, outcome.stderr) == (2, "", refusal), outcome
