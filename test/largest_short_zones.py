#!/usr/bin/env python3
"""Runs the largest line, with short zones."""
from client import serving
from largest_line import BATCH, run_line

with serving() as shipper:
    run_line("Short zones", shipper, BATCH // 10)
