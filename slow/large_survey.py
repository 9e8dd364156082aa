#!/usr/bin/env python3
"""Matches a million radio sources to 20 million galaxies. Making them up takes a minute or two.

Run it in an empty folder with 1.2 GB free, with the built program's full path in PROGRAM.
"""
import os
import sys

sys.dont_write_bytecode = True
sys.path.insert(0, os.path.join(os.path.dirname(os.path.abspath(__file__)), "..", "test"))
import harness
import mock_survey

truth = mock_survey.write(1_000_000)
mock_survey.check_quality(truth, *harness.run(truth))
mock_survey.check_acceptance(truth, "2", "--confidence", "0.95")
