#!/usr/bin/env python3
# test/grant_all.py with 1,600 shoppers. Run `stet build` first.
import sys
from pathlib import Path

sys.path.insert(0, str(Path(__file__).resolve().parents[1] / "test"))
from built_server import running
from grant_all import check_grant_all

with running() as admin:
    check_grant_all(admin, shoppers=1_600, count=30_399, total=273_591)
print("30,399 complaints are granted in one go, and the two same-day reports are left.")
