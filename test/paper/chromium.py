"""Serves the built site on the loopback address, and drives Chromium by its DevTools pipe."""
import base64
import contextlib
import functools
import http.server
import json
import os
import subprocess
import tempfile
import threading
import time


class QuietFiles(http.server.SimpleHTTPRequestHandler):
    def log_message(self, *_):
        pass


@contextlib.contextmanager
def open_tab(site):
    files = functools.partial(QuietFiles, directory=site)
    server = http.server.ThreadingHTTPServer(("127.0.0.1", 0), files)
    threading.Thread(target=server.serve_forever, daemon=True).start()
    program = os.environ.get("CHROME_PATH", "chromium")
    with tempfile.TemporaryDirectory(ignore_cleanup_errors=True) as profile:
        flags = ["--headless", "--remote-debugging-pipe", f"--user-data-dir={profile}"]
        if os.geteuid() == 0:
            flags.append("--no-sandbox")  # Chromium has no sandbox for root.

        # Chromium takes commands on descriptor 3, and answers on 4.
        browser = subprocess.Popen(
            ["sh", "-c", 'exec "$@" 3<&0 4>&1 </dev/null >/dev/null 2>&1', "sh", program, *flags],
            stdin=subprocess.PIPE,
            stdout=subprocess.PIPE,
        )
        try:
            yield Tab(browser, f"http://127.0.0.1:{server.server_port}/")
        finally:
            browser.terminate()
            browser.wait()
            server.shutdown()


class Tab:
    def __init__(self, browser, address):
        self.browser, self.address = browser, address
        self.calls, self.unread, self.context, self.session = 0, b"", None, {}

    def call(self, method, **params):
        self.calls += 1
        command = {"id": self.calls, "method": method, "params": params, **self.session}
        self.browser.stdin.write(json.dumps(command).encode() + b"\0")
        self.browser.stdin.flush()
        while True:
            while b"\0" not in self.unread:
                more = self.browser.stdout.read1()
                assert more, "Chromium has stopped"
                self.unread += more
            message, self.unread = self.unread.split(b"\0", 1)
            reply = json.loads(message)
            if reply.get("id") == self.calls:
                assert "error" not in reply, reply
                return reply["result"]

    def run(self, script):
        reply = self.call("Runtime.evaluate", expression=script, returnByValue=True, awaitPromise=True)
        assert "exceptionDetails" not in reply, reply
        return reply["result"].get("value")

    def wait_for(self, condition):
        deadline = time.monotonic() + 60
        while not self.run(f"Boolean({condition})"):
            assert time.monotonic() < deadline, f"this never came true: {condition}"
            time.sleep(0.02)

    def start(self, study=None):
        """Loads the page as a new browser would, and then opens this study as a file."""
        self.session = {}
        if self.context:
            self.call("Target.disposeBrowserContext", **self.context)
        self.context = self.call("Target.createBrowserContext")
        self.call("Browser.setDownloadBehavior", behavior="deny", **self.context)
        target = self.call("Target.createTarget", url="about:blank", **self.context)
        self.session = self.call("Target.attachToTarget", flatten=True, **target)
        self.call("Page.navigate", url=self.address)
        field = self.find("Study file")
        if study:
            self.run(f"""{{
                const chosen = new DataTransfer(), field = {field}
                chosen.items.add(new File([{json.dumps(json.dumps(study))}], 'study.json'))
                field.files = chosen.files
                field.dispatchEvent(new Event('change', {{ bubbles: true }}))
            }}""")
            self.wait_for(f"{self.find('Study title')}.value == {json.dumps(study['title'])}")

    def find(self, label):
        control = f"""[...document.querySelectorAll('button, input, textarea, label')]
            .find(it => (it.ariaLabel ?? it.textContent.trim()) == {json.dumps(label)})"""
        self.wait_for(control)
        return control

    def click(self, *labels):
        for label in labels:
            self.run(f"{self.find(label)}.click()")

    def type(self, label, text):
        self.run(f"{self.find(label)}.focus()")
        self.call("Input.insertText", text=text)
        self.run("document.activeElement.blur()")

    def pdf(self, inches):
        width, height = inches
        reply = self.call("Page.printToPDF", paperWidth=width, paperHeight=height, generateTaggedPDF=False)
        return base64.b64decode(reply["data"])
