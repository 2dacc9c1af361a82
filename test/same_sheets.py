#!/usr/bin/env python3
"""Checks that the large weddings in load.py get the sheets that the plain search gave them.

The plain search takes minutes over these, so only the start of each sheet's SHA-256 is kept.
"""
import hashlib
import sys

sys.dont_write_bytecode = True
import load
import program

DIGESTS = [
    "160767a43d358d0c", "b07a2276d66ddcd6", "2c194cb5081e1838", "52380c830f8b1147",
    "c16146c71b1595a4", "caf8efabccfda48f", "0c725e1496183187", "6b366904f673a9b3",
    "1533bc9ea0e27368", "4cb8ee449774d53b", "ce1a63786e41809d", "629266ad1b79e258",
]

for n, digest in enumerate(DIGESTS):
    sheet = program.sheet_for(load.nth(n))
    assert hashlib.sha256(sheet.encode()).hexdigest().startswith(digest), n
