#!/usr/bin/env python3
"""Answers the Darkroom port of site/src/darkroom.tests. See `stet doc TESTS.process`."""
import base64
import json
import sys
from pathlib import Path


def screenshot(name):
    return base64.b64encode(Path("tmp/screenshots", name + ".png").read_bytes()).decode()


OPERATIONS = {"Darkroom.screenshot": screenshot}

for line in sys.stdin:
    call = json.loads(line)
    try:
        reply = {"ok": None if "reset" in call else OPERATIONS[call["op"]](*call["args"])}
    except Exception as error:
        reply = {"stop": repr(error)}
    print(json.dumps(reply), flush=True)
