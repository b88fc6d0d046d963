"""Drives the built site in Chromium, for what a page test can't make a browser do."""
import functools, http.server, json, os, shutil, subprocess, sys, tempfile, threading, time


class Quiet(http.server.SimpleHTTPRequestHandler):
    def log_message(self, *_):
        pass


class Browser:
    def __init__(self):
        program = os.environ.get("CHROME_PATH") or shutil.which("chromium")
        if not program:
            with open(os.environ["SKIP_FILE"], "w") as reason:
                reason.write("Chromium isn't installed.")
            sys.exit(0)

        files = functools.partial(Quiet, directory=os.environ["SITE"])
        self.server = http.server.ThreadingHTTPServer(("127.0.0.1", 0), files)
        threading.Thread(target=self.server.serve_forever, daemon=True).start()

        # Chromium takes its commands on descriptor 3, and answers on 4.
        self.profile = tempfile.mkdtemp()
        self.process = subprocess.Popen(
            ["sh", "-c", 'exec "$@" 3<&0 4>&1 >/dev/null 2>&1', "sh", program, "--headless"]
            + ["--remote-debugging-pipe", "--lang=en-US", f"--user-data-dir={self.profile}"]
            + (["--no-sandbox"] if os.geteuid() == 0 else []),
            stdin=subprocess.PIPE,
            stdout=subprocess.PIPE,
        )
        self.sent, self.unread = 0, b""

    def __enter__(self):
        return self

    def __exit__(self, *_):
        self.process.terminate()
        self.process.wait()
        shutil.rmtree(self.profile, ignore_errors=True)

    def send(self, session, method, **params):
        self.sent += 1
        message = {"id": self.sent, "method": method, "params": params, **session}
        self.process.stdin.write(json.dumps(message).encode() + b"\0")
        self.process.stdin.flush()
        return self.sent

    def call(self, session, method, **params):
        number = self.send(session, method, **params)
        while True:
            while b"\0" not in self.unread:
                self.unread += self.process.stdout.read1() or sys.exit("Chromium has stopped.")
            text, self.unread = self.unread.split(b"\0", 1)
            reply = json.loads(text)
            if reply.get("method") == "Page.javascriptDialogOpening":
                self.send(session, "Page.handleJavaScriptDialog", accept=True)
            if reply.get("id") == number:
                assert "result" in reply, reply
                return reply["result"]


class Tab:
    """`prelude` is JavaScript that runs before each page does."""

    def __init__(self, browser, prelude):
        target = browser.call({}, "Target.createTarget", url="about:blank", newWindow=True)
        session = browser.call({}, "Target.attachToTarget", flatten=True, **target)
        self.address = f"http://127.0.0.1:{browser.server.server_port}/"
        self.call = functools.partial(browser.call, session)
        self.call("Page.enable")
        self.call("Page.addScriptToEvaluateOnNewDocument", source=prelude)

    def run(self, script):
        answer = self.call("Runtime.evaluate", expression=script, returnByValue=True, awaitPromise=True)
        assert "exceptionDetails" not in answer, answer
        return answer["result"].get("value")

    def visit(self, screen=""):
        self.call("Page.navigate", url=f"{self.address}?screen={screen}")
        self.wait_until("document.querySelector('main')")

    def text(self):
        return self.run("document.body.innerText")

    def wait_until(self, condition):
        deadline = time.monotonic() + 60
        while not self.run(f"Boolean({condition})"):
            assert time.monotonic() < deadline, f"Still waiting for {condition}:\n{self.text()}"
            time.sleep(0.005)

    def wait_for(self, text):
        self.wait_until(f"document.body.innerText.includes({json.dumps(text)})")

    def buttons(self):
        """The labels of those that can be pressed."""
        return self.run("[...document.querySelectorAll('button:enabled')].map(it => it.innerText.trim())")

    def click(self, label):
        place = self.buttons().index(label)
        self.run(f"document.querySelectorAll('button:enabled')[{place}].click()")

    def press(self, selector):
        """Clicks what a CSS selector finds, once it's there."""
        self.wait_until(f"document.querySelector({json.dumps(selector)})")
        self.run(f"document.querySelector({json.dumps(selector)}).click()")

    def type(self, label, text):
        self.run(f"""{{
            const field = [...(document.querySelector(':modal') ?? document).querySelectorAll('label')]
                .find(it => it.innerText.trim() == {json.dumps(label)}).control
            field.value = {json.dumps(text)}
            field.dispatchEvent(new Event('input', {{ bubbles: true }}))
        }}""")

    def choose_file(self, text):
        self.run(f"""{{
            const chosen = new DataTransfer(), field = document.querySelector('input[type=file]')
            chosen.items.add(new File([{json.dumps(text)}], 'backup.json'))
            field.files = chosen.files
            field.dispatchEvent(new Event('change', {{ bubbles: true }}))
        }}""")


def run_tests(names):
    """Gives each test a browser of its own."""
    for name, test in list(names.items()):
        if name.startswith("test_"):
            print(name, flush=True)
            with Browser() as browser:
                test(browser)
