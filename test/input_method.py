#!/usr/bin/env python3
"""Composes words and uses the Edit menu, through Chromium's own protocol. Page tests can't."""
import contextlib
import functools
import http.server
import json
import os
import shutil
import signal
import subprocess
import sys
import tempfile
import threading
import time


class Tab:
    def __init__(self, chromium):
        self.chromium = chromium
        self.calls = 0
        self.session = {}
        target = self.call("Target.createTarget", url="about:blank")
        self.session = self.call("Target.attachToTarget", flatten=True, **target)
        self.call("Emulation.setFocusEmulationEnabled", enabled=True)

    def call(self, method, **params):
        self.calls += 1
        request = {"id": self.calls, "method": method, "params": params, **self.session}
        self.chromium.stdin.write(json.dumps(request).encode() + b"\0")
        self.chromium.stdin.flush()
        while True:
            reply = json.loads(b"".join(iter(lambda: self.chromium.stdout.read(1) or b"\0", b"\0")))
            if reply.get("id") == self.calls:
                assert "result" in reply, reply
                return reply["result"]

    def evaluate(self, expression):
        reply = self.call("Runtime.evaluate", expression=expression, returnByValue=True)
        return reply["result"].get("value")

    def expect(self, expression, wanted):
        deadline = time.monotonic() + 20
        while (found := self.evaluate(expression)) != wanted:
            assert time.monotonic() < deadline, f"{expression} is {found!r}, not {wanted!r}"
            time.sleep(0.05)

    def click(self, selector):
        element = f"document.querySelector({json.dumps(selector)})"
        self.expect(f"{element} != null", True)
        box = self.evaluate(f"{element}.getBoundingClientRect().toJSON()")
        x, y = box["x"] + box["width"] / 2, box["bottom"] - 8
        for kind in ["mousePressed", "mouseReleased"]:
            self.call("Input.dispatchMouseEvent", type=kind, x=x, y=y, button="left", clickCount=1)

    def insert(self, text):
        self.call("Input.insertText", text=text)

    def compose(self, text):
        end = len(text)
        self.call("Input.imeSetComposition", text=text, selectionStart=end, selectionEnd=end)

    def edit_menu(self, command):
        self.call("Input.dispatchKeyEvent", type="rawKeyDown", commands=[command])

    def expect_copies(self, text, count):
        self.expect(f"pad.value.split({json.dumps(text)}).length - 1", count)


def check_every_ending(tab):
    """However its composing ends, a name reaches both copies, and no blank is lost."""
    next_blank = "[aria-label='Next blank']"
    endings = {
        "the word accepted": [(tab.insert, "やま")],
        "a button": [(tab.click, next_blank)],
        "the caret moved, and a button": [(tab.click, "#pad"), (tab.click, next_blank)],
    }
    for name, steps in endings.items():
        print(f"Composing ends with {name}.", flush=True)
        tab.click(".drafts > button")
        tab.expect("pad.value", "")
        tab.insert("inv")
        tab.insert(" ")
        tab.expect_copies("[Name]", 2)
        tab.compose("やま")
        tab.expect_copies("やま", 1)

        for step, argument in steps:
            step(argument)
        tab.expect_copies("やま", 2)
        tab.expect("document.querySelectorAll('.paper mark').length", 6)


def check_editor_undo(tab):
    """The menu's Undo takes back a composed word at a time, and never reaches the draft."""
    print("Undo in the snippet editor.", flush=True)
    tab.click(".drafts > button")
    tab.expect("pad.value", "")
    tab.insert("Hello")
    tab.edit_menu("selectAll")
    tab.click("[aria-label='Make a snippet']")
    tab.click("#source")
    for word in ["やま", "かわ"]:
        tab.compose(word[0])
        tab.compose(word)
        tab.insert(word)
    tab.expect("source.value", "Helloやまかわ")

    for text in ["Helloやま", "Hello", "Hello"]:
        tab.edit_menu("undo")
        tab.expect("[source.value, pad.value]", [text, "Hello"])


def main():
    named = os.environ.get("CHROME") or os.environ.get("CHROME_PATH")
    program = named or shutil.which("chromium") or shutil.which("google-chrome")
    if not program:
        with open(os.environ["SKIP_FILE"], "w") as reason:
            return reason.write("Chromium wasn't found.")

    signal.signal(signal.SIGALRM, lambda *_: sys.exit("Chromium stopped answering."))
    signal.alarm(180)
    with contextlib.ExitStack() as stack:
        files = functools.partial(http.server.SimpleHTTPRequestHandler, directory=os.environ["SITE"])
        server = http.server.ThreadingHTTPServer(("127.0.0.1", 0), files)
        threading.Thread(target=server.serve_forever, daemon=True).start()

        # Chromium takes requests on descriptor 3, and replies on 4.
        profile = stack.enter_context(tempfile.TemporaryDirectory(ignore_cleanup_errors=True))
        flags = "--headless --no-sandbox --disable-background-networking --window-size=1280,900"
        command = f'exec "$0" {flags} --user-data-dir="$1" --remote-debugging-pipe 3<&0 4>&1 >&2'
        chromium = stack.enter_context(subprocess.Popen(
            ["sh", "-c", command, program, profile],
            stdin=subprocess.PIPE, stdout=subprocess.PIPE, stderr=subprocess.DEVNULL,
        ))
        stack.callback(chromium.terminate)

        tab = Tab(chromium)
        tab.call("Page.navigate", url=f"http://127.0.0.1:{server.server_port}/")
        check_every_ending(tab)
        check_editor_undo(tab)


main()
