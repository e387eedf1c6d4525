# Runs one file of cases against the built page in Chromium, with the helpers in rig.js and player.js.
# The cases cover what a page test can't, such as the sound that comes out of Web Audio. Each file in
# test/ names this on its first line, and stet gives it the site in SITE. To run one by hand:
#
#     stet build && SITE=site/tmp/site test/stalls.js
import contextlib
import http.server
import json
import os
import pathlib
import queue
import shutil
import signal
import subprocess
import sys
import tempfile
import threading

here = pathlib.Path(__file__).parent
site = pathlib.Path(os.environ["SITE"])
scripts = {"/rig.js": here / "rig.js", "/player.js": here / "player.js", "/cases.js": pathlib.Path(sys.argv[1])}
reports = queue.Queue()
seconds_per_case = 120


class RiggedSite(http.server.SimpleHTTPRequestHandler):
    def __init__(self, *arguments):
        super().__init__(*arguments, directory=site)

    def do_GET(self):
        path = self.path.partition("?")[0]
        if path == "/":
            rigged = ("<head>" + "".join(f'<script src="{script}"></script>' for script in scripts)).encode()
            self.reply("text/html", (site / "index.html").read_bytes().replace(b"<head>", rigged, 1))
        elif path in scripts:
            self.reply("text/javascript", scripts[path].read_bytes())
        else:
            super().do_GET()

    def do_POST(self):
        report = json.loads(self.rfile.read(int(self.headers["content-length"])))
        self.reply("text/plain", b"")
        reports.put(report)

    def reply(self, kind, body):
        self.send_response(200)
        self.send_header("content-type", f"{kind}; charset=utf-8")
        self.end_headers()
        self.wfile.write(body)

    def log_message(self, *_):
        pass


@contextlib.contextmanager
def chromium(address):
    names = [os.environ.get("CHROME"), os.environ.get("CHROME_PATH"), "chromium", "chromium-browser", "google-chrome"]
    program = next((name for name in names if name and shutil.which(name)), None)
    if program is None:
        sys.exit("This needs Chromium, on the PATH or in CHROME_PATH.")
    with tempfile.TemporaryDirectory(ignore_cleanup_errors=True) as profile:
        flags = ["--headless", "--no-first-run", "--disable-background-networking", f"--user-data-dir={profile}"]
        if os.environ.get("STET_NO_BROWSER_SANDBOX") == "1":
            flags.append("--no-sandbox")
        browser = subprocess.Popen([program, *flags, address], stderr=subprocess.DEVNULL, start_new_session=True)
        try:
            yield
        finally:
            os.killpg(browser.pid, signal.SIGKILL)
            browser.wait()


server = http.server.ThreadingHTTPServer(("127.0.0.1", 0), RiggedSite)
threading.Thread(target=server.serve_forever, daemon=True).start()
has_failed = False
with chromium(f"http://127.0.0.1:{server.server_port}/"):
    while True:
        try:
            report = reports.get(timeout=seconds_per_case)
        except queue.Empty:
            sys.exit("The browser didn't report on the next case.")
        print("FAILED:" if report["problems"] else "ok:", report["title"])
        for problem in report["problems"]:
            has_failed = True
            print("   ", problem)
        if report["isLast"]:
            break

sys.exit(has_failed)
