"""Opens a plan in the built site, and reads back what it draws. The scripts here share this."""
import functools, http.server, json, os, re, shutil, subprocess, sys, tempfile, threading, time


def step(depth, title, rows, milliseconds, expected=5, loops=1):
    return (f"{'  ' * depth}->  {title}  (cost=0.00..1.00 rows={expected} width=4)"
            f" (actual time=0.001..{milliseconds}.000 rows={rows} loops={loops})")


def painted_page(chromium, profile, url):
    """Returns a page's HTML once its plan has been painted, which --dump-dom doesn't wait for."""
    # Chromium takes its orders on descriptor 3 and answers on 4.
    command = ["sh", "-c", 'exec timeout -s KILL 120 "$@" 3<&0 4>&1 >/dev/null 2>&1', "sh", chromium,
               "--headless", "--no-sandbox", f"--user-data-dir={profile}", "--window-size=1400,900",
               "--remote-debugging-pipe"]
    with subprocess.Popen(command, stdin=subprocess.PIPE, stdout=subprocess.PIPE) as browser:
        session, unread = {}, b""

        def call(method, **params):
            nonlocal unread
            order = {"id": 1, "method": method, "params": params, **session}
            browser.stdin.write(json.dumps(order).encode() + b"\0")
            browser.stdin.flush()
            while True:
                while b"\0" not in unread:
                    more = browser.stdout.read1()
                    assert more, "Chromium ended, or ran out of time."
                    unread += more
                message, unread = unread.split(b"\0", 1)
                if "id" in (answer := json.loads(message)):
                    return answer.get("result", {})

        def evaluate(expression):
            return call("Runtime.evaluate", expression=expression).get("result", {}).get("value")

        tab = call("Target.createTarget", url=url)
        session = call("Target.attachToTarget", targetId=tab["targetId"], flatten=True)
        while not evaluate("document.querySelector('.step-card') != null"):
            time.sleep(0.05)
        assert "data" in call("Page.captureScreenshot"), "The page wasn't painted."
        page = evaluate("document.body.outerHTML")
        session = {}
        call("Browser.close")
        return page


def page_showing(report, chromium):
    with tempfile.TemporaryDirectory(ignore_cleanup_errors=True) as folder:
        site = shutil.copytree(os.environ["SITE"], f"{folder}/site")
        # This page saves the report just as a paste would, and then goes on to the site.
        with open(f"{site}/seed.html", "w") as seed:
            saved = json.dumps(json.dumps(report))
            seed.write(f"<script>sessionStorage.report = {saved}; location.replace('/')</script>")

        handler = functools.partial(http.server.SimpleHTTPRequestHandler, directory=site)
        with http.server.ThreadingHTTPServer(("127.0.0.1", 0), handler) as server:
            threading.Thread(target=server.serve_forever, daemon=True).start()
            url = f"http://127.0.0.1:{server.server_port}/seed.html"
            page = painted_page(chromium, f"{folder}/profile", url)
            server.shutdown()
            return page


def check(name, lines, verdicts, chromium, says=""):
    started = time.monotonic()
    page = page_showing("\n".join(lines), chromium)
    for tone, expected in verdicts.items():
        drawn = len(re.findall(f'class="[^"]*step-card tone-{tone}', page))
        assert drawn == expected, f"The {name} plan has {drawn} {tone} cards, and not {expected}."
    assert says in page, f"The {name} plan's page doesn't say: {says}"
    seconds = time.monotonic() - started
    print(f"The {name} plan took {seconds:.1f} s.")
    return seconds


chromium = os.environ.get("CHROME_PATH") or shutil.which("chromium")
if not chromium:
    with open(os.environ["SKIP_FILE"], "w") as skip:
        skip.write("Chromium isn't installed.")
    sys.exit()
