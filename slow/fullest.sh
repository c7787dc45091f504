#!/bin/sh
# The largest curriculum, with all the evidence that its courses can hold. Run it in an empty
# folder, with the program's path in PROGRAM and a free port in PORT.
set -e
"$(dirname "$0")/../test/largest.py" --full
