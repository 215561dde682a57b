# Drives the built site in a real Chromium, for what a test's tabs can't show. Those run one at a
# time, share one copy of the storage, and never lose their graphics.
import contextlib, functools, http.server, json, os, shutil, subprocess, tempfile, threading, time


class Handler(http.server.SimpleHTTPRequestHandler):
    def do_GET(self):
        if "/main-" in self.path:
            time.sleep(max(0, self.server.script_due - time.time()))
        if self.path == "/stall":
            self.server.is_stalled.set()
            self.server.may_go_on.wait(60)
        super().do_GET()

    def log_message(self, *_):
        pass


class Browser:
    def __enter__(self):
        handler = functools.partial(Handler, directory=os.environ["SITE"])
        self.server = http.server.ThreadingHTTPServer(("127.0.0.1", 0), handler)
        self.server.script_due = 0
        self.server.is_stalled, self.server.may_go_on = threading.Event(), threading.Event()
        threading.Thread(target=self.server.serve_forever, daemon=True).start()

        # Chromium takes commands on descriptor 3, and answers on 4. With less motion, a melon is
        # ripe at once.
        self.profile = tempfile.mkdtemp()
        self.process = subprocess.Popen(
            ["sh", "-c", 'exec "$@" 3<&0 4>&1 </dev/null >/dev/null 2>&1', "sh",
             os.environ.get("CHROME_PATH", "chromium"), "--headless", "--no-sandbox",
             "--remote-debugging-pipe", "--window-size=1280,940", "--force-prefers-reduced-motion",
             f"--user-data-dir={self.profile}"],
            stdin=subprocess.PIPE, stdout=subprocess.PIPE, bufsize=0)
        self.unread, self.sent = b"", 0
        return self

    def __exit__(self, *_):
        self.process.terminate()
        self.process.wait()
        self.server.shutdown()
        shutil.rmtree(self.profile, ignore_errors=True)

    def call(self, method, session=None, **params):
        self.sent += 1
        command = {"id": self.sent, "method": method, "params": params}
        if session:
            command["sessionId"] = session
        self.process.stdin.write(json.dumps(command).encode() + b"\0")
        while True:
            while b"\0" not in self.unread:
                more = self.process.stdout.read(1 << 16)
                assert more, "Chromium has gone"
                self.unread += more
            message, _, self.unread = self.unread.partition(b"\0")
            answer = json.loads(message)
            if answer.get("id") == self.sent:
                assert "error" not in answer, answer
                return answer["result"]

    def hold_back_script(self, seconds):
        self.server.script_due = time.time() + seconds

    def url(self, path):
        return f"http://127.0.0.1:{self.server.server_port}{path}"

    def open(self, path, behind=False):
        target = self.call("Target.createTarget", url=self.url(path), background=behind)
        return Tab(self, target["targetId"])


class Tab:
    def __init__(self, browser, target):
        self.browser = browser
        attached = browser.call("Target.attachToTarget", targetId=target, flatten=True)
        self.session = attached["sessionId"]

    def call(self, method, **params):
        return self.browser.call(method, self.session, **params)

    def run(self, script):
        answer = self.call("Runtime.evaluate", expression=script, returnByValue=True)
        return answer["result"].get("value")

    def texts(self, selector):
        return self.run(f"[...document.querySelectorAll('{selector}')].map(it => it.textContent)")

    # Clicks Box's first cut, 22 mm right of its middle and 13 mm up.
    def pin_chamber(self):
        box = self.run("slice.getBoundingClientRect().toJSON()")
        x = box["x"] + box["width"] * (136 + 22) / 272
        y = box["y"] + box["height"] * (136 - 13) / 272
        for kind in ["mousePressed", "mouseReleased"]:
            self.call("Input.dispatchMouseEvent", type=kind, x=x, y=y, button="left", clickCount=1)
        expect(lambda: self.texts(".remark"), ["Pinned chamber 2."])

    # Loads a page that stays busy, from its first look at the save until the block has ended.
    @contextlib.contextmanager
    def stalled_at(self, path):
        self.call("Page.enable")
        self.call("Page.addScriptToEvaluateOnNewDocument", source="""{
            const get = Storage.prototype.getItem
            Storage.prototype.getItem = function (key) {
              const text = get.call(this, key)
              if (key != "plots") return text
              Storage.prototype.getItem = get
              const request = new XMLHttpRequest()
              request.open("GET", "/stall", false)
              request.send()
              return text
            }
        }""")
        self.call("Page.navigate", url=self.browser.url(path))
        assert self.browser.server.is_stalled.wait(60), "the page never read its save"
        yield
        self.browser.server.may_go_on.set()


def expect(look, wanted, seconds=30):
    deadline = time.time() + seconds
    while (seen := look()) != wanted:
        assert time.time() < deadline, f"expected {wanted!r}, but saw {seen!r}"
        time.sleep(0.1)
