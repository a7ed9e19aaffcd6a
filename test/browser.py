"""Drives Chromium through its debugging pipe, for a script that has to see what's really drawn."""
import json
import os
import shutil
import signal
import subprocess
import sys

from built_server import wait_for


class Browser:
    def __init__(self, profile):
        program = shutil.which(os.environ.get("CHROME", "chromium"))
        if not program:
            with open(os.environ["SKIP_FILE"], "w") as reason:
                reason.write("Chromium isn't installed.")
            sys.exit()

        flags = ["--headless", "--remote-debugging-pipe", f"--user-data-dir={profile}", "--window-size=1280,900"]
        if os.environ.get("STET_NO_BROWSER_SANDBOX"):
            flags.append("--no-sandbox")

        # Chromium reads its commands from file 3, and replies on file 4.
        self.process = subprocess.Popen(
            ["sh", "-c", 'exec "$@" 3<&0 4>&1 >/dev/null 2>&1', "sh", program, *flags],
            stdin=subprocess.PIPE, stdout=subprocess.PIPE, start_new_session=True,
        )
        self.count, self.unread, self.tab, self.session = 0, b"", None, {}

    def open(self, url, first_script):
        """Replaces the tab, since a page that's still starting can cancel a move away from it."""
        self.session = {}
        if self.tab:
            self.send("Target.closeTarget", targetId=self.tab)
        self.tab = self.send("Target.createTarget", url="about:blank")["targetId"]
        self.session = {"sessionId": self.send("Target.attachToTarget", targetId=self.tab, flatten=True)["sessionId"]}
        self.send("Page.enable")
        self.send("Page.addScriptToEvaluateOnNewDocument", source=first_script)
        assert "errorText" not in self.send("Page.navigate", url=url)

    def close(self):
        os.killpg(self.process.pid, signal.SIGKILL)
        self.process.wait()

    def send(self, method, **params):
        self.count += 1
        self.process.stdin.write(json.dumps({"id": self.count, "method": method, "params": params} | self.session).encode() + b"\0")
        self.process.stdin.flush()
        while True:
            while b"\0" not in self.unread:
                received = self.process.stdout.read1()
                assert received, "Chromium has stopped"
                self.unread += received
            message, self.unread = self.unread.split(b"\0", 1)
            reply = json.loads(message)
            if reply.get("id") == self.count:
                assert "error" not in reply, reply
                return reply["result"]

    def run(self, function, *arguments):
        """Calls a JavaScript function in the page, and returns its result."""
        call = f"({function})(...{json.dumps(arguments)})"
        reply = self.send("Runtime.evaluate", expression=call, awaitPromise=True, returnByValue=True)
        assert "exceptionDetails" not in reply, reply
        return reply["result"].get("value")

    def wait_until(self, function, *arguments):
        try:
            wait_for(lambda: self.run(function, *arguments))
        except TimeoutError:
            raise TimeoutError(f"{arguments}, on a page that shows {self.run('() => document.body.innerText')}")
