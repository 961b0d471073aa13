#!/usr/bin/env python3
"""Cuts a master of about 3,000 pages for 108 orders with the built program, reads the manuals back, and checks it."""
import itertools
import os
import subprocess
from xml.etree import ElementTree

DOCBOOK = "{http://docbook.org/ns/docbook}"
XML_ID = "{http://www.w3.org/XML/1998/namespace}id"
DRIVES = ["traction", "gearless", "hydraulic"]
DOORS = ["center", "side", "manual"]
CONTROLLERS = ["relay", "can"]
SECTIONS = 3000
STEPS = 12
WORDS = "Check that the part is clean, dry &amp; tight, and write what you find in the log book. " * 2


def section(number):
    steps = "\n".join(
        f'<step xml:id="s{number}-{step}" condition="door={DOORS[step % 3]}; controller=can">'
        f"<para>{WORDS}</para></step>"
        for step in range(STEPS)
    )
    return f"""<section condition="drive={DRIVES[number % 3]}"><title>Job {number}</title>
<warning><para>Isolate the drive before <xref linkend="last{number}"/>.</para></warning>
<caution><para>Work as in <citation>Parts</citation>.</para></caution>
<procedure>{steps}<step xml:id="last{number}"><para>Test.</para></step></procedure>
<informaltable><tr><td rowspan="2">M8</td><td>25 Nm</td></tr><tr><td>12 Nm</td></tr></informaltable>
<bibliolist><biblioentry><abbrev>Parts</abbrev></biblioentry></bibliolist>
<itemizedlist><title>Spares</title><listitem condition="controller=can"><para>Cable</para></listitem></itemizedlist></section>"""


def check_manual(path, controller):
    root = ElementTree.parse(path).getroot()
    steps = {step.get(XML_ID): step for step in root.iter(f"{DOCBOOK}step")}
    links = list(root.iter(f"{DOCBOOK}link"))
    per_section = (STEPS if controller == "can" else STEPS // 3) + 1
    assert len(links) == SECTIONS // 3 and len(steps) == len(links) * per_section, path
    lists = list(root.iter(f"{DOCBOOK}itemizedlist"))
    assert len(lists) == (len(links) if controller == "can" else 0), path
    for link in links:
        assert link.text == steps[link.get("linkend")].get("xreflabel") == f"Step {per_section}", path


with open("master.xml", "w") as master:
    master.write('<book xmlns="http://docbook.org/ns/docbook" condition="controller=relay,can">\n')
    master.writelines(section(number) for number in range(SECTIONS))
    master.write("</book>")

configurations = list(itertools.product(DRIVES, DOORS, CONTROLLERS))
orders = configurations * 6
with open("orders.csv", "w") as listed:
    listed.write("order,drive,door,controller\n")
    listed.writelines(f"E{number},{','.join(types)}\n" for number, types in enumerate(orders))

report = subprocess.check_output([os.environ["PROGRAM"], "master.xml", "orders.csv", "out"], text=True)
with open("master.xml") as master:
    list_lines = [line for line, text in enumerate(master, 1) if text.startswith("<itemizedlist>")]

expected = []
for number, (drive, _, controller) in enumerate(orders):
    emptied = list_lines[DRIVES.index(drive) :: 3] if controller == "relay" else []
    expected.append(f"E{number}: written")
    expected += [f"  master.xml:{line}: itemizedlist is left out, since the cut has emptied it" for line in emptied]

assert report.splitlines() == expected, report[:1000]
assert len(os.listdir("out")) == len(orders)
for number, (_, _, controller) in enumerate(configurations):
    check_manual(f"out/E{number}.xml", controller)

with open("catalog.csv", "w") as catalog:
    catalog.write("drive,door,controller\n")
    catalog.writelines(f"{','.join(types)}\n" for types in configurations)

report = subprocess.check_output([os.environ["PROGRAM"], "--check", "--catalog", "catalog.csv", "master.xml"], text=True)
assert report == "Elevators: 18, withheld: 0\n", report
