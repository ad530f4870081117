#!/usr/bin/env python3
"""The built program gives a receipt, a refusal and its help, each on the right stream."""
from pathlib import Path

from program import plate, run, submitting

Path("ell").write_text("###\n#..\n")
plate("init")
assert "part=bracket plate=1" in plate(*submitting("bracket", "ell", height=40))

refused = run(*submitting("tower", "ell", height=400))
assert refused.returncode == 1 and "taller than the printer" in refused.stderr, refused

assert "usage" in plate("--help")
