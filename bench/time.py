"""Times builds on made-up forests of 20,000 by 10,000 cells, and checks that they all print the same.

usage: python3 bench/time.py FOLDER PROGRAM...

The first run writes the maps, which take 5 GB, in FOLDER.
"""
import hashlib
import os
import random
import subprocess
import sys
import time

MAPS = {"coarse": ["1", "%.2f"], "fine": ["0.5", "%.20g"]}
RUNS = {
    "text": ["coarse.asc", "coarse.csv"],
    "csv": ["coarse.asc", "coarse.csv", "--format", "csv"],
    "whole csv": ["coarse.asc", "--format", "csv"],
    "0.5 m text": ["fine.asc", "fine.csv"],
    "nests": ["coarse.asc", "coarse.csv", "--nests", "coarse_nests.csv"],
    "0.5 m nests": ["fine.asc", "fine.csv", "--nests", "fine_nests.csv"],
}


def make_maps():
    for name, settings in MAPS.items():
        if not os.path.exists(f"{name}.asc"):
            subprocess.run(["cc", "-O2", "-o", "make_load", SOURCE, "-lm"], check=True)
            files = [f"{name}.asc", f"{name}.csv"]
            subprocess.run(["./make_load", "20000", "10000", *settings, *files], check=True)

        rng, size = random.Random(1), float(settings[0])
        with open(f"{name}_nests.csv", "w") as file:
            file.write("nest,x,y\n")
            for nest in range(5000):
                x, y = 588000 + rng.uniform(0, 20000 * size), 547000 + rng.uniform(0, 10000 * size)
                file.write(f"N{nest},{x:.2f},{y:.2f}\n")


def run(command):
    """Returns the seconds and the megabytes that it took. Its output goes to the file out."""
    with open("out", "wb") as out:
        start = time.perf_counter()
        child = subprocess.Popen(command, stdout=out, stderr=subprocess.STDOUT)
        _, status, usage = os.wait4(child.pid, 0)
        assert status == 0, command
        return time.perf_counter() - start, usage.ru_maxrss // 1024


def digest_of_output():
    digest = hashlib.sha256()
    with open("out", "rb") as out:
        while piece := out.read(1 << 20):
            digest.update(piece)
    return digest.hexdigest()[:12]


SOURCE = os.path.abspath(os.path.join(os.path.dirname(__file__), "make_load.c"))
programs = [os.path.abspath(program) for program in sys.argv[2:]]
os.makedirs(sys.argv[1], exist_ok=True)
os.chdir(sys.argv[1])
make_maps()
for name, arguments in RUNS.items():
    digests = set()
    for program in programs:
        seconds, megabytes = min(run([program, *arguments]) for _ in range(3))
        digests.add(digest := digest_of_output())
        print(f"{name:11} {seconds:6.3f} s {megabytes:5} MB  {digest}  {os.path.basename(program)}")
    assert len(digests) == 1, "the outputs differ"
