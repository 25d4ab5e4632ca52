"""The small grid of README.md's examples.

`python3 example_grid.py COMMAND...` serves it on a free loopback port while COMMAND runs, with JOBS_URL
and CATALOG_URL set to that port.
"""
import os
import subprocess
import sys

import grid


def success(job, submitted, *outputs):
    return {"job": job, "attempt": 0, "submitted": submitted, "state": "succeeded", "outputs": outputs}


TASKS = {
    "zpeak": [
        success("1", "2027-01-05T10:00:00Z", "/store/out_1.root"),
        success("2", "2027-01-05T10:00:00Z", "/store/out_2.root"),
        success("1a", "2027-01-05T16:00:00+01:00", "/store/out_1a.root"),
    ],
    "dimuon": [success("1", "2027-01-05T10:00:00Z", "/store/t1.root", "/store/h1.root")],
}
FILES = {
    "/store/out_1.root": {"7": [[1, 40]]},
    "/store/out_2.root": None,
    "/store/out_1a.root": {"7": [[1, 20]]},
    "/store/t1.root": {"7": [[1, 40]]},
    "/store/h1.root": {"7": [[1, 40]]},
}

if __name__ == "__main__":
    if len(sys.argv) < 2:
        sys.exit(__doc__)
    sys.exit(subprocess.call(sys.argv[1:], env={**os.environ, **grid.serve(0, TASKS, FILES)}))
