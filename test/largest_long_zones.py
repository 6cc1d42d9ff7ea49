#!/usr/bin/env python3
"""Runs the largest line, with zones so long that every product mixes."""
from client import serving
from largest_line import BATCH, run_line

with serving() as shipper:
    run_line("Long zones", shipper, BATCH * 2)
