#!/usr/bin/env python3
"""Types about a household in Chromium, signs out and quits, and then searches the browser's files."""
import json
import os
import pathlib
import shutil
import subprocess
import sys
import time
import urllib.request

URL = os.environ["URL"].rstrip("/")
CHROMIUM = os.environ.get("CHROME") or os.environ.get("CHROME_PATH") or shutil.which("chromium")
PROFILE = pathlib.Path("profile").resolve()
EMAIL, PASSWORD = "sue@example.com", "a-long-winter-password"


class Browser:
    """Chromium with a new profile, which takes commands on descriptor 3 and answers on 4."""

    def __init__(self):
        flags = ["--headless", "--remote-debugging-pipe", f"--user-data-dir={PROFILE}", "--no-first-run",
                 "--disable-background-networking", "--password-store=basic", "--window-size=1280,900"]
        if os.environ.get("STET_NO_BROWSER_SANDBOX"):
            flags.append("--no-sandbox")
        self.process = subprocess.Popen(["sh", "-c", 'exec "$@" 3<&0 4>&1 >/dev/null', "sh", CHROMIUM, *flags, URL],
                                        stdin=subprocess.PIPE, stdout=subprocess.PIPE, stderr=subprocess.DEVNULL)
        self.sent, self.unread, self.tab = 0, b"", {}

    def attach(self):
        page = wait_for("a tab", lambda: next(
            (it for it in self.send("Target.getTargets")["targetInfos"] if it["url"].startswith(URL)), None))
        self.tab = self.send("Target.attachToTarget", targetId=page["targetId"], flatten=True)

    def send(self, method, **params):
        self.sent += 1
        self.process.stdin.write(json.dumps(dict(self.tab, id=self.sent, method=method, params=params)).encode() + b"\0")
        self.process.stdin.flush()
        while True:
            while b"\0" not in self.unread:
                more = self.process.stdout.read1()
                if not more:
                    raise EOFError("Chromium has stopped")
                self.unread += more
            message, self.unread = self.unread.split(b"\0", 1)
            if json.loads(message).get("id") == self.sent:
                return json.loads(message).get("result", {})

    def find(self, label, then):
        """Waits for a control or a heading with that label, and runs a script on it as `it`."""
        script = f"""{{
          const root = document.querySelector("dialog[open]") ?? document
          const it = [...root.querySelectorAll("a, button, input, textarea, h1, h2, p")].find(it =>
            (it.ariaLabel ?? it.labels?.[0]?.textContent ?? it.textContent).trim().startsWith({json.dumps(label)}))
          if (it) {{ {then}; true }}
        }}"""
        wait_for(label, lambda: self.send("Runtime.evaluate", expression=script, userGesture=True)
                 .get("result", {}).get("value"))

    def see(self, label):
        self.find(label, "")

    def click(self, label):
        self.find(label, "it.click()")

    def type(self, label, text):
        self.find(label, "it.focus(); it.select()")
        for key in text:
            self.send("Input.dispatchKeyEvent", type="keyDown", key=key, text=key)
            self.send("Input.dispatchKeyEvent", type="keyUp", key=key)

    def quit(self):
        self.tab = {}
        self.send("Browser.close")
        self.process.wait(timeout=60)


def wait_for(what, find):
    for _ in range(600):
        if found := find():
            return found
        time.sleep(0.1)
    raise TimeoutError(f"{what} didn't come")


def is_serving():
    try:
        return urllib.request.build_opener(urllib.request.ProxyHandler({})).open(f"{URL}/healthz", timeout=5).status
    except OSError:
        return None


def pause():
    """Chromium notes what's in the fields a few seconds after they change."""
    time.sleep(6)


def work_a_shift(browser):
    """Returns the texts that were typed about a household."""
    browser.type("Email", EMAIL)
    browser.type("Password", PASSWORD)
    browser.click("Sign in")

    browser.click("New case")
    intake = {"Name": "Quillfeather", "Phone": "207-555-0142", "Address": "Larkspur Ledge Rd",
              "Fuel left": "8642.13", "Daily use": "7531.24"}
    for label, text in intake.items():
        browser.type(label, text)
    pause()
    browser.click("Open the case")

    edits = {"Name": "Thistlewood", "Phone": "207-555-0177", "Address": "Marrowbone Lane"}
    reading = {"Fuel left": "6420.97", "Daily use": "5319.86"}
    for dialog, entries in [("Edit details", edits), ("New reading", reading)]:
        browser.click(dialog)
        for label, text in entries.items():
            browser.type(label, text)
        pause()
        browser.click("Save")
        browser.see("History")

    browser.type("Note", "Daughter has asthma")
    pause()
    browser.click("Add note")
    browser.see("Daughter has asthma")
    browser.type("Note", "Son is on oxygen")
    pause()

    browser.click("Waiting")
    browser.type("Find a name", "Vexillary")
    pause()
    browser.click("Cases")
    browser.type("Search", "Zorblatt 207-555-0101\r")
    pause()
    return [*intake.values(), *edits.values(), *reading.values(),
            "Daughter has asthma", "Son is on oxygen", "Vexillary", "Zorblatt", "207-555-0101"]


def files_with(text):
    spellings = [text.encode(encoding) for encoding in ("utf-8", "utf-16-le")]
    files = (path for path in PROFILE.rglob("*") if path.is_file())
    return [str(path.relative_to(PROFILE)) for path in files if any(it in path.read_bytes() for it in spellings)]


if not CHROMIUM:
    pathlib.Path(os.environ["SKIP_FILE"]).write_text("Chromium isn't installed.")
    sys.exit()

settings = dict(os.environ, ADMIN_EMAIL=EMAIL, ADMIN_PASSWORD=PASSWORD)
server = subprocess.Popen([os.environ["PROGRAM"]], env=settings, stderr=subprocess.DEVNULL)
try:
    wait_for("the server", is_serving)
    browser = Browser()
    try:
        browser.attach()
        typed = work_a_shift(browser)
        browser.click("Sign out")
        browser.see("Welcome")
        browser.quit()
    finally:
        browser.process.kill()
finally:
    server.terminate()
    server.wait()

assert any(path.startswith("Default/Sessions") for path in files_with("/cases/1")), "no session was saved to search"
kept = {text: files for text in typed if (files := files_with(text))}
assert not kept, f"the browser kept {kept}"
