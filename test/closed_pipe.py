#!/usr/bin/env python3
"""Orders a dinner while nobody reads the output, as after `| head -1`. It's still saved whole."""
import filecmp
import os
import signal
import subprocess

from sheets import waiter

waiter("order", "--seed", "1")
waiter("order", "--seed", "2", "--out", "wanted")

reader, writer = os.pipe()
os.close(reader)
cut_off = subprocess.run([os.environ["PROGRAM"], "order", "--seed", "2"], stdout=writer)
assert cut_off.returncode == -signal.SIGPIPE, cut_off.returncode

same, stale, missing = filecmp.cmpfiles("dinner", "wanted", os.listdir("wanted"), shallow=False)
assert len(same) == 8, f"left from the earlier dinner: {sorted(stale)}, missing: {missing}"
