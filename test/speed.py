#!/usr/bin/env python3
# Seed 579 takes about as long as seed 12. If the search doesn't put off its guesses, the wrong ones
# multiply, and it takes dozens of times as long. Comparing the two works on a machine of any speed.
import os
import resource
import subprocess


def cpu_seconds_so_far():
    usage = resource.getrusage(resource.RUSAGE_CHILDREN)
    return usage.ru_utime + usage.ru_stime


def cpu_seconds(seed):
    before = cpu_seconds_so_far()
    subprocess.run([os.environ["PROGRAM"], seed], check=True, stdout=subprocess.DEVNULL)
    return cpu_seconds_so_far() - before


ordinary, awkward = (min(cpu_seconds(seed) for _ in range(5)) for seed in ("12", "579"))
assert awkward < 3 * ordinary, f"seed 579 took {awkward:.3f} s, and seed 12 took {ordinary:.3f} s"

with open("puzzle-579.svg", encoding="utf-8") as sheet:
    assert "Decode Hirisru" in sheet.read(), "seed 579 has another language, so find a new awkward seed"
