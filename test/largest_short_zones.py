#!/usr/bin/env python3
"""Runs the largest line, with short zones."""
from client import serving
from largest_line import BATCH
from largest_scenes import run_scenes

with serving() as shipper:
    run_scenes(shipper, mix_liters=BATCH // 10)
