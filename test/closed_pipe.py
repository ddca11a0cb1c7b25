#!/usr/bin/env python3
"""Orders a dinner while nobody reads the output, as after `| head -1`. It's still saved whole."""
import filecmp
import os
import signal
import subprocess

from sheets import waiter


def check_saved_whole(command, folder, file_count):
    wanted = f"wanted-{folder}"
    waiter(command, "--seed", "1")
    waiter(command, "--seed", "2", "--out", wanted)

    reader, writer = os.pipe()
    os.close(reader)
    cut_off = subprocess.run([os.environ["PROGRAM"], command, "--seed", "2"], stdout=writer)
    assert cut_off.returncode == -signal.SIGPIPE, cut_off.returncode

    same, stale, missing = filecmp.cmpfiles(folder, wanted, os.listdir(wanted), shallow=False)
    assert len(same) == file_count, f"left from the earlier dinner: {sorted(stale)}, missing: {missing}"


check_saved_whole("order", "dinner", 8)
check_saved_whole("takeout", "takeout", 11)
