# Opens the built server's screens in Chromium, for what only a real browser's layout shows.
import contextlib, json, os, shutil, subprocess, sys
from pathlib import Path

from built_server import PORT, eventually

NAMES = ["chrome-headless-shell", "chromium", "chromium-browser", "google-chrome"]
CHROMIUM = os.environ.get("CHROME") or os.environ.get("CHROME_PATH") or next(filter(shutil.which, NAMES), None)


class Tab:
    def __init__(self, browser):
        self.browser, self.sent, self.session = browser, 0, {}
        target = self.ask("Target.createTarget", url="about:blank")
        self.session = self.ask("Target.attachToTarget", **target, flatten=True)

    # Each message of the DevTools protocol is JSON that ends in a zero byte.
    def ask(self, method, **params):
        self.sent += 1
        request = {"id": self.sent, "method": method, "params": params, **self.session}
        self.browser.stdin.write(json.dumps(request).encode() + b"\0")
        self.browser.stdin.flush()
        while True:
            message = bytearray()
            while (byte := self.browser.stdout.read(1)) != b"\0":
                assert byte, "Chromium has stopped"
                message += byte
            if (reply := json.loads(message)).get("id") == self.sent:
                assert "result" in reply, reply
                return reply["result"]

    def run(self, script):
        result = self.ask("Runtime.evaluate", expression=script, returnByValue=True)
        assert "exceptionDetails" not in result, result
        return result["result"].get("value")

    def wait_for(self, selector):
        eventually(lambda: self.run(f"!!document.querySelector({json.dumps(selector)})"))

    def press(self, label):
        named = f"it => (it.ariaLabel ?? it.textContent.trim()) == {json.dumps(label)} && it.checkVisibility()"
        button = f"[...document.querySelectorAll('button, [role=menuitem]')].find({named})"
        eventually(lambda: self.run(f"!!{button}"))
        self.run(f"{button}.click()")

    def resize(self, width):
        self.ask("Emulation.setDeviceMetricsOverride", width=width, height=800, deviceScaleFactor=1, mobile=False)

    def visit(self, client, path):
        site = f"http://127.0.0.1:{PORT}"
        for cookie in client.cookies.values():
            name, value = cookie.split("=", 1)
            self.ask("Network.setCookie", name=name, value=value, url=site)
        self.run("window.isOld = true")
        self.ask("Page.navigate", url=site + path)
        eventually(lambda: self.run("!window.isOld && document.readyState == 'complete'"))
        self.wait_for(".shell h1")


@contextlib.contextmanager
def new_tab():
    if not CHROMIUM:
        Path(os.environ["SKIP_FILE"]).write_text("Chromium wasn't found.")
        sys.exit()

    # Chromium takes messages on descriptor 3 and answers on 4. Its sandbox won't start as root, and it
    # only opens our own pages.
    flags = ["--headless", "--remote-debugging-pipe", "--user-data-dir=profile", "--no-sandbox"]
    command = ["sh", "-c", 'exec "$@" 3<&0 4>&1 >chromium.log 2>&1', "sh", CHROMIUM, *flags]
    with subprocess.Popen(command, stdin=subprocess.PIPE, stdout=subprocess.PIPE) as browser:
        try:
            yield Tab(browser)
        finally:
            browser.terminate()
