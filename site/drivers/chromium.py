"""Shows the built site in a Chromium whose graphics can be restarted, which a page test's can't."""
import base64
import functools
import http.server
import json
import os
import subprocess
import tempfile
import threading
import time
from pathlib import Path

from darkroom import find_chromium

FLAGS = ["--headless", "--remote-debugging-pipe", "--disable-gpu-process-crash-limit"]

# Chromium takes commands on descriptor 3, and answers on 4.
WITH_PIPES = ["sh", "-c", 'exec "$@" 3<&0 4>&1 </dev/null >/dev/null 2>&1', "sh"]

WATCHER = """
window.all = selector => [...document.querySelectorAll(selector)]
window.named = name => all("button, .heading").find(it => (it.ariaLabel ?? it.textContent) == name)
"""


class QuietHandler(http.server.SimpleHTTPRequestHandler):
    def log_message(self, *_):
        pass


def wait_until(what, is_true, seconds=60):
    deadline = time.monotonic() + seconds
    while not is_true():
        assert time.monotonic() < deadline, f"Waited in vain until {what}"
        time.sleep(0.1)


class Tab:
    def __init__(self, flags):
        self.flags = flags

    def __enter__(self):
        handler = functools.partial(QuietHandler, directory=os.environ["SITE"])
        self.server = http.server.ThreadingHTTPServer(("127.0.0.1", 0), handler)
        threading.Thread(target=self.server.serve_forever, daemon=True).start()
        self.folder = tempfile.TemporaryDirectory(ignore_cleanup_errors=True)
        flags = [*FLAGS, *self.flags, f"--user-data-dir={self.folder.name}/profile"]
        if os.environ.get("STET_NO_BROWSER_SANDBOX") == "1":
            flags.append("--no-sandbox")
        self.process = subprocess.Popen(
            [*WITH_PIPES, find_chromium(), *flags], stdin=subprocess.PIPE, stdout=subprocess.PIPE
        )
        self.sent, self.unread, self.session, self.downloads = 0, b"", {}, []
        self.send(
            "Browser.setDownloadBehavior",
            behavior="allowAndName", downloadPath=self.folder.name, eventsEnabled=True,
        )
        target = self.send("Target.createTarget", url="about:blank")
        self.session = self.send("Target.attachToTarget", flatten=True, **target)
        self.send("Page.enable")
        self.send("Runtime.enable")
        self.send("Page.addScriptToEvaluateOnNewDocument", source=WATCHER)
        self.send(
            "Emulation.setDeviceMetricsOverride",
            width=1000, height=640, deviceScaleFactor=1, mobile=False,
        )
        self.visit()
        return self

    def __exit__(self, *_):
        # Chromium quits when its commands end.
        self.process.stdin.close()
        self.process.stdout.read()
        self.process.wait()
        self.server.shutdown()
        self.folder.cleanup()

    def send(self, method, **params):
        self.sent += 1
        session = {} if method.startswith("Browser.") else self.session
        command = {"id": self.sent, "method": method, "params": params, **session}
        self.process.stdin.write(json.dumps(command).encode() + b"\0")
        self.process.stdin.flush()
        while (message := self.receive()).get("id") != self.sent:
            assert message.get("method") != "Runtime.exceptionThrown", message
            is_download = message.get("method") == "Browser.downloadProgress"
            if is_download and message["params"]["state"] == "completed":
                self.downloads.append(Path(self.folder.name, message["params"]["guid"]))
        assert "error" not in message, message
        return message["result"]

    def receive(self):
        while b"\0" not in self.unread:
            more = self.process.stdout.read1()
            assert more, "Chromium has quit"
            self.unread += more
        message, self.unread = self.unread.split(b"\0", 1)
        return json.loads(message)

    def ask(self, script):
        answer = self.send("Runtime.evaluate", expression=script, returnByValue=True)
        assert "exceptionDetails" not in answer, answer
        return answer["result"].get("value")

    def wait_for(self, script):
        wait_until(script, lambda: self.ask(f"Boolean({script})"))

    def visit(self):
        self.send("Page.navigate", url=f"http://127.0.0.1:{self.server.server_port}/")
        self.wait_for("document.querySelector('.title')")

    def press(self, *names):
        for name in names:
            self.wait_for(f"named({name!r})")
            self.ask(f"named({name!r}).click()")

    def texts(self, selector):
        return self.ask(f"all({selector!r}).map(it => it.textContent)")

    def pictures(self, selector="canvas"):
        """A PNG of each canvas, or None for one that's blank."""
        addresses = self.ask(f"""all({selector!r}).map(canvas => {{
          const {{ width, height }} = canvas, address = canvas.toDataURL()
          const blank = Object.assign(document.createElement("canvas"), {{ width, height }})
          return address == blank.toDataURL() ? null : address
        }})""")
        return [address and base64.b64decode(address.split(",")[1]) for address in addresses]

    def crash_graphics(self):
        # This canvas tells when they're back, and that they really were lost.
        self.ask("""
          window.is_restored = false
          window.witness = Object.assign(document.createElement("canvas"), { width: 800 })
          witness.oncontextrestored = () => is_restored = true
          witness.getContext("2d").fillRect(0, 0, 1, 1)
          witness.toDataURL()
        """)
        self.send("Browser.crashGpuProcess")

    def wait_for_graphics(self):
        self.wait_for("is_restored")

    def restart_graphics(self):
        self.crash_graphics()
        self.wait_for_graphics()
