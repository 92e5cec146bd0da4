#!/usr/bin/env python3
"""Reviews the sample pacemaker in the built program."""
import os
from terminal import Program

with Program(os.path.join(os.path.dirname(os.path.realpath(__file__)), "..", "sample")) as program:
    program.expect("", "2 of 10 hazards supported")
    program.expect("\x1b[B", "Every branch ends in a current passing test.")
    program.quit()
