#!/usr/bin/env python3
"""Asks for a suggestion in the built site, and checks that the page stays lively meanwhile.

A page test runs a worker's job on the page's own thread, so only a real browser can show this.
"""
import functools
import http.server
import json
import os
import pathlib
import re
import subprocess
import sys
import tempfile
import threading
import time

PROJECT = pathlib.Path(__file__).resolve().parent.parent

# The longest that the page may go without a frame, in milliseconds.
LONGEST_PAUSE = 250

# A search that takes longer than this many seconds is stopped.
PATIENCE = 45


def plan_in_tests(file, name):
    source = (PROJECT / "site/src" / file).read_text()
    return "".join(re.findall(r'"(.*?)"', source.split(f"const {name} =")[1].split("\n\n")[0]))


def under_beams(count, plan):
    """Hangs a plan at the foot of a chain of beams, which leaves its day as it was."""
    hooks = ["kite"] + [f"{'left' if at % 2 else 'right'}{at}" for at in range(count)]
    moved = re.sub(r"(left|right|under)(\d+)", lambda it: f"{it[1]}{int(it[2]) + count}", plan)
    chain = [f"beam.{hook}.100.400.50" for hook in hooks[:count]]
    return "_".join(chain + ([moved.replace("kite", hooks[count])] if plan else []))


PLANS = {
    "22 residents": plan_in_tests("helpers.tests", "crowded_plan"),
    "the most pieces": under_beams(300, ""),
    "a restless day under a full kite": under_beams(166, plan_in_tests("troubles.tests", "to_and_fro")),
}

WATCH = """(async () => {
  const text = selector => document.querySelector(selector)?.innerText ?? ""
  const button = document.querySelector("#suggest"), times = new Set()
  const began = await new Promise(requestAnimationFrame)
  let last = began, pause = 0, progress = ""
  button.click()
  do {
    const now = await new Promise(requestAnimationFrame)
    pause = Math.max(pause, now - last)
    last = now
    times.add(text("time"))
    progress = text(".advice small") || progress
  } while (last - began < PATIENCE * 1000 && (last - began < 500 || button.innerText == "Stop"))
  if (button.innerText == "Stop") button.click()
  await new Promise(done => setTimeout(done, 500))
  return {
    seconds: Math.round((last - began) / 1000), pause: Math.round(pause), minutes: times.size,
    progress, button: button.innerText, reply: text(".advice [role=status]"),
  }
})()""".replace("PATIENCE", str(PATIENCE))


class Chromium:
    """A fresh browser with one tab, which is driven through a pair of pipes."""

    def __init__(self, profile):
        (its_input, ours_out), (ours_in, its_output) = os.pipe(), os.pipe()
        program = os.environ.get("CHROME_PATH", "chromium")
        self.process = subprocess.Popen(
            ["bash", "-c", f'exec "$@" 3<&{its_input} 4>&{its_output}', "-", program, "--headless",
             "--no-sandbox", "--remote-debugging-pipe", "--window-size=1400,900",
             f"--user-data-dir={profile}"],
            pass_fds=[its_input, its_output], stderr=subprocess.DEVNULL,
        )
        os.close(its_input)
        os.close(its_output)
        self.requests, self.replies = open(ours_out, "wb", 0), open(ours_in, "rb")
        self.session = {}
        tab = self.call("Target.createTarget", url="about:blank")
        self.session = self.call("Target.attachToTarget", flatten=True, **tab)

    def call(self, method, **params):
        request = {"id": 1, "method": method, "params": params, **self.session}
        self.requests.write(json.dumps(request).encode() + b"\0")
        while True:
            message = bytearray()
            while (byte := self.replies.read(1)) not in (b"\0", b""):
                message += byte
            if "id" in (reply := json.loads(message)):
                return reply["result"]

    def close(self):
        self.session = {}
        self.call("Browser.close")
        self.process.wait()


class QuietFiles(http.server.SimpleHTTPRequestHandler):
    def log_message(self, *_):
        pass


def watch_search(address):
    with tempfile.TemporaryDirectory(ignore_cleanup_errors=True) as profile:
        browser = Chromium(profile)
        try:
            browser.call("Page.navigate", url=address)
            time.sleep(5)
            seen = browser.call("Runtime.evaluate", expression=WATCH, awaitPromise=True, returnByValue=True)
            return seen["result"]["value"]
        finally:
            browser.close()


def main():
    subprocess.run(["stet", "build"], cwd=PROJECT, check=True)
    files = functools.partial(QuietFiles, directory=PROJECT / "site/tmp/site")
    server = http.server.ThreadingHTTPServer(("127.0.0.1", 0), files)
    threading.Thread(target=server.serve_forever, daemon=True).start()
    failures = 0
    for name, plan in PLANS.items():
        seen = watch_search(f"http://127.0.0.1:{server.server_port}/?plan={plan}")
        is_lively = seen["pause"] <= LONGEST_PAUSE and seen["minutes"] > 1
        passed = is_lively and seen["progress"] != "" and seen["button"] == "Suggest a change"
        failures += not passed
        print(f"{'ok' if passed else 'FAILED':7}{name}: {seen}", flush=True)

    return 1 if failures else 0


if __name__ == "__main__":
    sys.exit(main())
