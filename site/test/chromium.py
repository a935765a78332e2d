"""Opens a built site in Chromium, for the scripts beside this file."""
import contextlib, functools, http.server, json, os, shutil, subprocess, tempfile, threading, time

KEYS = {"U": "ArrowUp", "R": "ArrowRight", "D": "ArrowDown", "L": "ArrowLeft", "M": "m"}


class Site(http.server.SimpleHTTPRequestHandler):
    def log_message(self, *_):
        pass


class Chromium:
    """Speaks the DevTools protocol, which Chromium reads on descriptor 3 and writes on 4."""

    def __init__(self, profile, more_flags):
        program = os.environ.get("CHROME") or os.environ.get("CHROME_PATH")
        program = program or shutil.which("chromium") or "google-chrome"
        # Its sandbox can't start in a container, and it opens nothing but this project's own page.
        flags = ["--headless", "--no-sandbox", "--remote-debugging-pipe", f"--user-data-dir={profile}"]
        flags += more_flags
        command = ["sh", "-c", 'exec "$@" 3<&0 4>&1 </dev/null >/dev/null 2>&1', "sh", program]
        self.process = subprocess.Popen(command + flags, stdin=subprocess.PIPE, stdout=subprocess.PIPE)
        self.calls, self.unread = 0, b""

    def call(self, method, session=None, **params):
        self.calls += 1
        request = {"id": self.calls, "method": method, "params": params}
        if session:
            request["sessionId"] = session
        self.process.stdin.write(json.dumps(request).encode() + b"\0")
        self.process.stdin.flush()
        while True:
            while b"\0" not in self.unread:
                more = self.process.stdout.read1()
                assert more, "Chromium has ended"
                self.unread += more
            message, self.unread = self.unread.split(b"\0", 1)
            reply = json.loads(message)
            if reply.get("id") == self.calls:
                return reply.get("result", {})

    def close(self):
        self.process.terminate()
        self.process.wait()


class Tab:
    """A tab in a browser that has nothing saved."""

    def __init__(self, chromium, address):
        context = chromium.call("Target.createBrowserContext")
        target = chromium.call("Target.createTarget", url="about:blank", **context)
        session = chromium.call("Target.attachToTarget", flatten=True, **target)["sessionId"]
        self.call = functools.partial(chromium.call, session=session)
        self.address, self.loads = address, 0
        self.open_address()

    def ask(self, code):
        reply = self.call("Runtime.evaluate", expression=code, returnByValue=True)
        return reply.get("result", {}).get("value")

    def expect(self, code, expected):
        deadline = time.monotonic() + 30
        while (found := self.ask(code)) != expected:
            assert time.monotonic() < deadline, f"expected {expected!r}, but found {found!r}"
            time.sleep(0.05)

    def expect_text(self, selector, expected):
        matches = f"[...document.querySelectorAll({json.dumps(selector)})]"
        self.expect(f"{matches}.map(it => it.textContent).join(' | ')", expected)

    def expect_nora(self, moves, pose, column, row):
        expected = f"{moves} | Nora, on her {pose} | Column {column}, row {row}"
        self.expect_text("#moves, .twin.nora :is(strong, .sr-only)", expected)

    # Each load of the page is numbered, to show that it's the same one when it comes back.
    def number_the_load(self):
        self.expect("!window.loadNumber && location.search != '' && !!document.querySelector('h2')", True)
        self.loads += 1
        self.ask(f"window.loadNumber = {self.loads}")

    def open_address(self, query=""):
        self.call("Page.navigate", url=self.address + query)
        self.number_the_load()

    def reload(self):
        self.call("Page.reload")
        self.number_the_load()

    def go(self, steps, load):
        index = self.ask("navigation.currentEntry.index")
        self.ask(f"history.go({steps})")
        self.expect("[navigation.currentEntry.index, window.loadNumber]", [index + steps, load])

    def click(self, label):
        is_it = f"it => (it.ariaLabel ?? it.textContent).startsWith({json.dumps(label)})"
        button = f"[...document.querySelectorAll('button:enabled, .spot')].find({is_it})"
        self.expect(f"!!{button}", True)
        self.ask(f"{button}.dispatchEvent(new MouseEvent('click', {{ bubbles: true }}))")

    def play(self, letters):
        self.expect("!!document.querySelector('.pad')", True)
        for letter in letters:
            for kind in ["keyDown", "keyUp"]:
                self.call("Input.dispatchKeyEvent", type=kind, key=KEYS[letter])


def run(cases, folder, flags=()):
    """Serves the site that's in this folder, and gives each case a tab of its own."""
    site = functools.partial(Site, directory=folder)
    with (
        http.server.ThreadingHTTPServer(("127.0.0.1", 0), site) as server,
        tempfile.TemporaryDirectory(ignore_cleanup_errors=True) as profile,
        contextlib.closing(Chromium(profile, flags)) as chromium,
    ):
        threading.Thread(target=server.serve_forever, daemon=True).start()
        for case in cases:
            print(case.__name__, flush=True)
            case(Tab(chromium, f"http://127.0.0.1:{server.server_port}/"))
