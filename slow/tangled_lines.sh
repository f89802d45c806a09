#!/bin/sh
# Serves the slowest kind of line. It takes a few minutes. Run it from the top of the project.
exec test/long_lines.py tangled
