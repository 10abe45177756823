"""Opens a plan in the built site, and reads back what it draws. The scripts here share this."""
import contextlib, functools, http.server, json, os, re, shutil, subprocess, sys, tempfile, threading, time

CHROMIUM = os.environ.get("CHROME_PATH") or shutil.which("chromium")
if not CHROMIUM:
    with open(os.environ["SKIP_FILE"], "w") as skip:
        skip.write("Chromium isn't installed.")
    sys.exit()


def step(depth, title, rows, milliseconds, expected=5, loops=1):
    return (f"{'  ' * depth}->  {title}  (cost=0.00..1.00 rows={expected} width=4)"
            f" (actual time=0.001..{milliseconds}.000 rows={rows} loops={loops})")


class Tab:
    """A tab in a Chromium of its own, which takes its orders on descriptor 3 and answers on 4."""

    def __init__(self, browser):
        self.browser, self.session, self.unread = browser, {}, b""
        target = self.call("Target.createTarget", url="about:blank")["targetId"]
        self.session = self.call("Target.attachToTarget", targetId=target, flatten=True)

    def call(self, method, **params):
        order = {"id": 1, "method": method, "params": params, **self.session}
        self.browser.stdin.write(json.dumps(order).encode() + b"\0")
        self.browser.stdin.flush()
        while True:
            while b"\0" not in self.unread:
                more = self.browser.stdout.read1()
                assert more, "Chromium ended, or ran out of time."
                self.unread += more
            message, self.unread = self.unread.split(b"\0", 1)
            if "id" in (answer := json.loads(message)):
                return answer.get("result", {})

    def evaluate(self, expression):
        answer = self.call("Runtime.evaluate", expression=expression, returnByValue=True,
                           awaitPromise=True)
        return answer.get("result", {}).get("value")

    def wait_for_paint(self):
        while not self.evaluate("document.querySelector('.step-card') != null"):
            time.sleep(0.05)
        assert "data" in self.call("Page.captureScreenshot"), "The page wasn't painted."


@contextlib.contextmanager
def showing(lines, window=(1400, 900)):
    """Gives a tab in which a plan has been painted, which --dump-dom doesn't wait for."""
    with tempfile.TemporaryDirectory(ignore_cleanup_errors=True) as folder:
        site = shutil.copytree(os.environ["SITE"], f"{folder}/site")
        # This page saves the report just as a paste would, and then goes on to the site.
        with open(f"{site}/seed.html", "w") as seed:
            saved = json.dumps(json.dumps("\n".join(lines)))
            seed.write(f"<script>sessionStorage.report = {saved}; location.replace('/')</script>")

        handler = functools.partial(http.server.SimpleHTTPRequestHandler, directory=site)
        command = ["sh", "-c", 'exec timeout -s KILL 120 "$@" 3<&0 4>&1 >/dev/null 2>&1', "sh",
                   CHROMIUM, "--headless", "--no-sandbox", f"--user-data-dir={folder}/profile",
                   "--remote-debugging-pipe"]
        with (http.server.ThreadingHTTPServer(("127.0.0.1", 0), handler) as server,
              subprocess.Popen(command, stdin=subprocess.PIPE, stdout=subprocess.PIPE) as browser):
            threading.Thread(target=server.serve_forever, daemon=True).start()
            tab = Tab(browser)
            try:
                tab.call("Emulation.setDeviceMetricsOverride", width=window[0], height=window[1],
                         deviceScaleFactor=1, mobile=False)
                tab.call("Page.navigate", url=f"http://127.0.0.1:{server.server_port}/seed.html")
                tab.wait_for_paint()
                yield tab
            finally:
                server.shutdown()
                tab.session = {}
                tab.call("Browser.close")


MEASURE = """[".step-card[aria-current=true]", ".map .frame"]
    .map(part => document.querySelector(part).getBoundingClientRect().toJSON())"""


def check_view(name, tab):
    """The selected step's whole card has to be in the frame, at a size that can be read."""
    tab.evaluate("document.querySelector('.zoomable-picture').getAnimations().map(a => a.finish())")
    card, frame = tab.evaluate(MEASURE)
    is_inside = (frame["left"] <= card["left"] and card["right"] <= frame["right"]
                 and frame["top"] <= card["top"] and card["bottom"] <= frame["bottom"])
    assert is_inside and card["width"] > 130, f"The {name} plan's card is at {card}, in {frame}."


def check(name, lines, verdicts, says=""):
    started = time.monotonic()
    with showing(lines) as tab:
        page = tab.evaluate("document.body.outerHTML")
        check_view(name, tab)
    for tone, expected in verdicts.items():
        drawn = len(re.findall(f'class="[^"]*step-card tone-{tone}', page))
        assert drawn == expected, f"The {name} plan has {drawn} {tone} cards, and not {expected}."
    assert says in page, f"The {name} plan's page doesn't say: {says}"
    seconds = time.monotonic() - started
    print(f"The {name} plan took {seconds:.1f} s.")
    return seconds


def check_speed(name, lines, verdicts, plain, says=""):
    """`plain` is the time of a plan of the same size, so that a slow machine passes too."""
    times = check(name, lines, verdicts, says) / plain
    assert times < 3, f"The {name} plan took {times:.0f} times as long as a plain one."
