#!/usr/bin/env python3
"""The exit codes of a server that can't start."""
import subprocess
import unittest

from support.server import ADDRESS, PROGRAM, server


def exit_code(*options):
    return subprocess.run([PROGRAM, *options], capture_output=True, timeout=60).returncode


class Startup(unittest.TestCase):
    def test_it_exits_with_2_without_options(self):
        self.assertEqual(exit_code(), 2)

    def test_it_exits_with_2_for_a_bad_address(self):
        self.assertEqual(exit_code("--listen", "nonsense"), 2)

    def test_it_exits_with_1_when_its_port_is_in_use(self):
        with server():
            self.assertEqual(exit_code("--listen", ADDRESS), 1)


unittest.main(warnings="ignore")
