#!/usr/bin/env python3
"""Goes Back and Forward in a Chromium that brings a page back without loading it again.

The page tests' browsers always load it afresh, so they can only act that out.
"""
import contextlib, functools, http.server, json, os, shutil, subprocess, tempfile, threading, time

KEYS = {"U": "ArrowUp", "R": "ArrowRight", "D": "ArrowDown", "L": "ArrowLeft", "M": "m"}


class Site(http.server.SimpleHTTPRequestHandler):
    def log_message(self, *_):
        pass


class Chromium:
    """Speaks the DevTools protocol, which Chromium reads on descriptor 3 and writes on 4."""

    def __init__(self, profile):
        program = os.environ.get("CHROME") or os.environ.get("CHROME_PATH")
        program = program or shutil.which("chromium") or "google-chrome"
        # Its sandbox can't start in a container, and it opens nothing but this project's own page.
        flags = ["--headless", "--no-sandbox", "--remote-debugging-pipe", f"--user-data-dir={profile}"]
        command = ["sh", "-c", 'exec "$@" 3<&0 4>&1 </dev/null >/dev/null 2>&1', "sh", program]
        self.process = subprocess.Popen(command + flags, stdin=subprocess.PIPE, stdout=subprocess.PIPE)
        self.calls, self.unread = 0, b""

    def call(self, method, session=None, **params):
        self.calls += 1
        request = {"id": self.calls, "method": method, "params": params}
        if session:
            request["sessionId"] = session
        self.process.stdin.write(json.dumps(request).encode() + b"\0")
        self.process.stdin.flush()
        while True:
            while b"\0" not in self.unread:
                more = self.process.stdout.read1()
                assert more, "Chromium has ended"
                self.unread += more
            message, self.unread = self.unread.split(b"\0", 1)
            reply = json.loads(message)
            if reply.get("id") == self.calls:
                return reply.get("result", {})

    def close(self):
        self.process.terminate()
        self.process.wait()


class Tab:
    """A tab in a browser that has nothing saved."""

    def __init__(self, chromium, address):
        context = chromium.call("Target.createBrowserContext")
        target = chromium.call("Target.createTarget", url="about:blank", **context)
        session = chromium.call("Target.attachToTarget", flatten=True, **target)["sessionId"]
        self.call = functools.partial(chromium.call, session=session)
        self.address, self.loads = address, 0
        self.open_address()

    def ask(self, code):
        reply = self.call("Runtime.evaluate", expression=code, returnByValue=True)
        return reply.get("result", {}).get("value")

    def expect(self, code, expected):
        deadline = time.monotonic() + 30
        while (found := self.ask(code)) != expected:
            assert time.monotonic() < deadline, f"expected {expected!r}, but found {found!r}"
            time.sleep(0.05)

    def expect_text(self, selector, expected):
        matches = f"[...document.querySelectorAll({json.dumps(selector)})]"
        self.expect(f"{matches}.map(it => it.textContent).join(' | ')", expected)

    def expect_nora(self, moves, pose, column, row):
        expected = f"{moves} | Nora, on her {pose} | Column {column}, row {row}"
        self.expect_text("#moves, .twin.nora :is(strong, .sr-only)", expected)

    # Each load of the page is numbered, to show that it's the same one when it comes back.
    def number_the_load(self):
        self.expect("!window.loadNumber && location.search != '' && !!document.querySelector('h2')", True)
        self.loads += 1
        self.ask(f"window.loadNumber = {self.loads}")

    def open_address(self, query=""):
        self.call("Page.navigate", url=self.address + query)
        self.number_the_load()

    def reload(self):
        self.call("Page.reload")
        self.number_the_load()

    def go(self, steps, load):
        index = self.ask("navigation.currentEntry.index")
        self.ask(f"history.go({steps})")
        self.expect("[navigation.currentEntry.index, window.loadNumber]", [index + steps, load])

    def click(self, label):
        is_it = f"it => (it.ariaLabel ?? it.textContent).startsWith({json.dumps(label)})"
        button = f"[...document.querySelectorAll('button:enabled, .spot')].find({is_it})"
        self.expect(f"!!{button}", True)
        self.ask(f"{button}.dispatchEvent(new MouseEvent('click', {{ bubbles: true }}))")

    def play(self, letters):
        self.expect("!!document.querySelector('.pad')", True)
        for letter in letters:
            for kind in ["keyDown", "keyUp"]:
                self.call("Input.dispatchKeyEvent", type=kind, key=KEYS[letter])


def a_room_is_as_the_later_load_left_it(tab):
    tab.play("R")
    tab.open_address()
    tab.play("LRLRD")
    tab.go(-1, load=1)
    tab.expect_nora(6, "feet", 2, 3)
    tab.click("Undo")
    tab.expect_nora(5, "back", 2, 2)
    tab.click("Redo")
    tab.play("D")
    tab.go(1, load=2)
    tab.expect_nora(7, "hands", 2, 4)
    tab.reload()
    tab.expect_nora(7, "hands", 2, 4)


def so_is_the_try(tab):
    for label in ["Build a room", "Column 4, row 3", "Play this room"]:
        tab.click(label)
    tab.play("D")
    tab.open_address()
    for label in ["Build a room", "Play this room"]:
        tab.click(label)
    tab.play("DM")
    for load in [2, 2, 1]:
        tab.go(-1, load)
    tab.expect_nora(3, "back", 2, 4)
    tab.expect_text(".twin.aron :is(strong, .sr-only)", "Aron, on his feet | Column 4, row 2")
    for label in ["Build a room", "Aron's mat", "Column 4, row 1", "Play this room"]:
        tab.click(label)
    tab.expect_text("#par, .commentary", "7 | Carrying on from where you left off.")
    tab.expect_nora(3, "back", 2, 4)


def a_finished_room_is_at_its_start_in_the_earlier_load(tab):
    tab.play("RDD")
    tab.open_address()
    tab.go(-1, load=1)
    tab.expect_nora(0, "feet", 1, 2)


def so_it_is_after_a_jump_back_to_the_same_address(tab):
    for label in ["Build a room", "Rooms", "1. First Steps"]:
        tab.click(label)
    tab.play("RDD")
    tab.expect_text(".applause p", "3 moves, right on par.")
    tab.go(-2, load=1)
    tab.expect_nora(0, "feet", 1, 2)


def redo_lasts_until_a_later_load_finishes_a_room(tab):
    tab.play("RD")
    tab.click("Undo")
    tab.open_address("?room=bump")
    tab.play("DRR")
    tab.go(-1, load=1)
    tab.expect_nora(1, "hands", 2, 2)
    tab.expect_text(".tools button:enabled", "Undo | Redo | Restart | Hint")
    tab.go(1, load=2)
    tab.play("D")
    tab.expect_text(".applause p", "4 moves, right on par.")
    tab.go(-1, load=1)
    tab.expect_nora(1, "hands", 2, 2)
    tab.expect_text(".tools button:enabled", "Undo | Restart | Hint")


CASES = [
    a_room_is_as_the_later_load_left_it,
    so_is_the_try,
    a_finished_room_is_at_its_start_in_the_earlier_load,
    so_it_is_after_a_jump_back_to_the_same_address,
    redo_lasts_until_a_later_load_finishes_a_room,
]

site = functools.partial(Site, directory=os.environ["SITE"])
with (
    http.server.ThreadingHTTPServer(("127.0.0.1", 0), site) as server,
    tempfile.TemporaryDirectory(ignore_cleanup_errors=True) as profile,
    contextlib.closing(Chromium(profile)) as chromium,
):
    threading.Thread(target=server.serve_forever, daemon=True).start()
    for case in CASES:
        print(case.__name__, flush=True)
        case(Tab(chromium, f"http://127.0.0.1:{server.server_port}/"))
