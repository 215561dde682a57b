# Drives the built site in a real Chromium, for what a test's tabs can't show. Those run one at a
# time, share one copy of the storage, and never lose their graphics.
import functools, http.server, json, os, shutil, subprocess, tempfile, threading, time


class Handler(http.server.SimpleHTTPRequestHandler):
    def do_GET(self):
        if "/main-" in self.path:
            time.sleep(max(0, self.server.script_due - time.time()))
        super().do_GET()

    def log_message(self, *_):
        pass


class Browser:
    def __enter__(self):
        handler = functools.partial(Handler, directory=os.environ["SITE"])
        self.server = http.server.ThreadingHTTPServer(("127.0.0.1", 0), handler)
        self.server.script_due = 0
        threading.Thread(target=self.server.serve_forever, daemon=True).start()

        # Chromium takes commands on descriptor 3, and answers on 4. With less motion, a melon is
        # ripe at once.
        self.profile = tempfile.mkdtemp()
        self.process = subprocess.Popen(
            ["sh", "-c", 'exec "$@" 3<&0 4>&1 </dev/null >/dev/null 2>&1', "sh",
             os.environ.get("CHROME_PATH", "chromium"), "--headless", "--no-sandbox",
             "--remote-debugging-pipe", "--window-size=1280,940", "--force-prefers-reduced-motion",
             f"--user-data-dir={self.profile}"],
            stdin=subprocess.PIPE, stdout=subprocess.PIPE, bufsize=0)
        self.unread, self.sent = b"", 0
        return self

    def __exit__(self, *_):
        self.process.terminate()
        self.process.wait()
        self.server.shutdown()
        shutil.rmtree(self.profile, ignore_errors=True)

    def call(self, method, session=None, **params):
        self.sent += 1
        command = {"id": self.sent, "method": method, "params": params}
        if session:
            command["sessionId"] = session
        self.process.stdin.write(json.dumps(command).encode() + b"\0")
        while True:
            while b"\0" not in self.unread:
                more = self.process.stdout.read(1 << 16)
                assert more, "Chromium has gone"
                self.unread += more
            message, _, self.unread = self.unread.partition(b"\0")
            answer = json.loads(message)
            if answer.get("id") == self.sent:
                assert "error" not in answer, answer
                return answer["result"]

    def hold_back_script(self, seconds):
        self.server.script_due = time.time() + seconds

    def open(self, path, behind=False):
        url = f"http://127.0.0.1:{self.server.server_port}{path}"
        return Tab(self, self.call("Target.createTarget", url=url, background=behind)["targetId"])


class Tab:
    def __init__(self, browser, target):
        self.browser, self.target = browser, target
        self.session = browser.call("Target.attachToTarget", targetId=target, flatten=True)["sessionId"]

    def call(self, method, **params):
        return self.browser.call(method, self.session, **params)

    def run(self, script):
        answer = self.call("Runtime.evaluate", expression=script, returnByValue=True)
        return answer["result"].get("value")

    def texts(self, selector):
        return self.run(f"[...document.querySelectorAll('{selector}')].map(it => it.textContent)")

    def close(self):
        self.browser.call("Target.closeTarget", targetId=self.target)


def expect(look, wanted, seconds=30):
    deadline = time.time() + seconds
    while (seen := look()) != wanted:
        assert time.time() < deadline, f"expected {wanted!r}, but saw {seen!r}"
        time.sleep(0.1)
