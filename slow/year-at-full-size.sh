#!/bin/sh
# The year of test/year.py at the program's default sizes, which gives the table in README.md. Run
# it in an empty folder with 10 GB free, and the built program's full path in PROGRAM.
set -e
"$(dirname "$0")/../test/year.py" 1 16 32
