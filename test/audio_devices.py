#!/usr/bin/env python3
# These cases have a script of their own, so that neither takes over a minute.
import os
import pathlib
import sys

os.execv(sys.executable, [sys.executable, pathlib.Path(__file__).with_name("built_page.py"), "device_cases.js"])
