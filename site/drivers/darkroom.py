#!/usr/bin/env python3
"""Answers the Darkroom port of site/src/darkroom.tests. See `stet doc TESTS.process`."""
import base64
import json
import os
import re
import shutil
import subprocess
import sys
import tempfile
from pathlib import Path

# This sets type by itself, and must share no code with the page that it checks.
TYPESETTER = """<!doctype html><meta charset="utf-8"><body><script>
const [width, height, lines] = %s
const canvas = Object.assign(document.createElement("canvas"), { width, height })
const context = canvas.getContext("2d")
context.fillStyle = "rgb(247 243 238)"
context.fillRect(0, 0, width, height)
context.textAlign = "center"
for (const line of lines) {
  context.setTransform(line.scale, 0, 0, line.scale, line.x, line.y)
  context.font = line.font
  context.letterSpacing = line.spacing + "px"
  context.fillStyle = line.color
  context.fillText(line.text, 0, 0, line.room)
}
document.body.textContent = canvas.toDataURL()
</script>"""


def find_chromium():
    names = [os.environ.get("CHROME"), os.environ.get("CHROME_PATH")]
    names += ["chrome-headless-shell", "chromium", "chromium-browser", "google-chrome"]
    for name in names:
        if name and shutil.which(name):
            return name
    raise LookupError("Chromium isn't on the PATH, and CHROME_PATH doesn't name it")


def screenshot(name):
    return base64.b64encode(Path("tmp/screenshots", name + ".png").read_bytes()).decode()


def typeset(width, height, lines):
    with tempfile.TemporaryDirectory() as folder:
        page = Path(folder, "page.html")
        page.write_text(TYPESETTER % json.dumps([width, height, lines]))
        flags = ["--headless", "--dump-dom", f"--user-data-dir={folder}/profile"]
        if os.environ.get("STET_NO_BROWSER_SANDBOX") == "1":
            flags.append("--no-sandbox")
        done = subprocess.run(
            [find_chromium(), *flags, page.as_uri()],
            stdin=subprocess.DEVNULL, capture_output=True, text=True, timeout=120,
        )
    png = re.search(r"base64,([^<\s]+)", done.stdout)
    if not png:
        raise RuntimeError(f"Chromium drew nothing: {done.stderr}")
    return png[1]


OPERATIONS = {"Darkroom.screenshot": screenshot, "Darkroom.typeset": typeset}

if __name__ == "__main__":
    for request in sys.stdin:
        call = json.loads(request)
        try:
            reply = {"ok": None if "reset" in call else OPERATIONS[call["op"]](*call["args"])}
        except Exception as error:
            reply = {"stop": repr(error)}
        print(json.dumps(reply), flush=True)
