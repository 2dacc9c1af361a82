#!/usr/bin/env python3
"""Checks that README.md's file runs as shown, by itself and with its lines for a notice and a replan."""
import pathlib
import sys
import textwrap

sys.dont_write_bytecode = True
import program

project = pathlib.Path(__file__).resolve().parent.parent
readme = (project / "README.md").read_text(encoding="utf-8")
file = (project / "examples/small.txt").read_text(encoding="utf-8")


def check_shown(text):
    assert f"\n\n{textwrap.indent(text, '    ')}\n" in readme, text


check_shown(file)
check_shown(program.sheet_for(file))

with_notice = program.sheet_for(file + "notice 10m\n")
check_shown(with_notice[with_notice.index("STAND-BY CALLS"):with_notice.index("\nRELEASE TIMES")])

news = "now 14:40; wearing White lace\ntaken With Mama\nabsent Emeka\n"
check_shown(news)
assert program.sheet_for(file + news).startswith("Now 14:40. Photos already taken: 1\n")
