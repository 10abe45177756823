#!/usr/bin/env python3
"""Opens very wide and very deep plans in the built site, and reads back what it draws."""
import functools, http.server, json, os, re, shutil, subprocess, sys, tempfile, threading, time


def step(depth, title, rows, milliseconds, expected=5):
    return (f"{'  ' * depth}->  {title}  (cost=0.00..1.00 rows={expected} width=4)"
            f" (actual time=0.001..{milliseconds}.000 rows={rows} loops=1)")


def painted_page(chromium, profile, url):
    """Returns a page's HTML once its plan has been painted, which --dump-dom doesn't wait for."""
    # Chromium takes its orders on descriptor 3 and answers on 4.
    command = ["sh", "-c", 'exec timeout -s KILL 120 "$@" 3<&0 4>&1 >/dev/null 2>&1', "sh", chromium,
               "--headless", "--no-sandbox", f"--user-data-dir={profile}", "--window-size=1400,900",
               "--remote-debugging-pipe"]
    with subprocess.Popen(command, stdin=subprocess.PIPE, stdout=subprocess.PIPE) as browser:
        session, unread = {}, b""

        def call(method, **params):
            nonlocal unread
            order = {"id": 1, "method": method, "params": params, **session}
            browser.stdin.write(json.dumps(order).encode() + b"\0")
            browser.stdin.flush()
            while True:
                while b"\0" not in unread:
                    more = browser.stdout.read1()
                    assert more, "Chromium ended, or ran out of time."
                    unread += more
                message, unread = unread.split(b"\0", 1)
                if "id" in (answer := json.loads(message)):
                    return answer.get("result", {})

        def evaluate(expression):
            return call("Runtime.evaluate", expression=expression).get("result", {}).get("value")

        tab = call("Target.createTarget", url=url)
        session = call("Target.attachToTarget", targetId=tab["targetId"], flatten=True)
        while not evaluate("document.querySelector('.step-card') != null"):
            time.sleep(0.05)
        assert "data" in call("Page.captureScreenshot"), "The page wasn't painted."
        page = evaluate("document.body.outerHTML")
        session = {}
        call("Browser.close")
        return page


def page_showing(report, chromium):
    with tempfile.TemporaryDirectory(ignore_cleanup_errors=True) as folder:
        site = shutil.copytree(os.environ["SITE"], f"{folder}/site")
        # This page saves the report just as a paste would, and then goes on to the site.
        with open(f"{site}/seed.html", "w") as seed:
            saved = json.dumps(json.dumps(report))
            seed.write(f"<script>sessionStorage.report = {saved}; location.replace('/')</script>")

        handler = functools.partial(http.server.SimpleHTTPRequestHandler, directory=site)
        with http.server.ThreadingHTTPServer(("127.0.0.1", 0), handler) as server:
            threading.Thread(target=server.serve_forever, daemon=True).start()
            url = f"http://127.0.0.1:{server.server_port}/seed.html"
            page = painted_page(chromium, f"{folder}/profile", url)
            server.shutdown()
            return page


def check(name, lines, verdicts, chromium):
    started = time.monotonic()
    page = page_showing("\n".join(lines), chromium)
    for tone, expected in verdicts.items():
        drawn = len(re.findall(f'class="[^"]*step-card tone-{tone}', page))
        assert drawn == expected, f"The {name} plan has {drawn} {tone} cards, and not {expected}."
    seconds = time.monotonic() - started
    print(f"The {name} plan took {seconds:.1f} s.")
    return seconds


chromium = os.environ.get("CHROME_PATH") or shutil.which("chromium")
if not chromium:
    with open(os.environ["SKIP_FILE"], "w") as skip:
        skip.write("Chromium isn't installed.")
    sys.exit()

wide = [step(0, "Append", 5, 3000)] + [step(1, f"Seq Scan on p{n}", 5, 1) for n in range(2000)]
check("wide", wide, {"sound": 2001, "blamed": 0}, chromium)
worker = """
        Worker 0:  actual time=0.001..9.000
rows=900 loops=1
          JIT:
            Functions: 4"""
verbose = [line.replace(" (actual", "\n(actual") + worker for line in wide]
check("verbose", verbose, {"sound": 2001, "blamed": 0}, chromium)
deep = [step(depth, "Sort", 500, 500 - depth) for depth in range(499)]
deep.append(step(499, "Seq Scan on t", 500, 1))
check("deep", deep, {"inherited": 499, "blamed": 1}, chromium)
chained = [step(0, "Aggregate", 5, 3000)]
for n in range(1000):
    source = f'CTE Scan on "C{n - 1}"' if n else "Seq Scan on t"
    chained += [f"  CTE C{n}", step(2, source, 5, 1, expected=9000)]
chained += [step(1, "Limit", 5, 1), step(2, 'CTE Scan on "C999"', 5, 1, expected=9000)]
check("chained", chained, {"idle": 1001, "sound": 2, "blamed": 0}, chromium)


def scans_of_cte(top, expected):
    return [step(0, top, 10, 9000, expected=10), "  CTE c", step(2, "Seq Scan on t", 10, 1, expected),
            step(1, "Append", 10, 8000, expected)] + [step(2, "CTE Scan on c", 10, 1, expected)] * 5000


# A time is compared with that of a plan of the same shape in which nothing is wrong, so that a slow
# machine passes too.
plain = check("plain", scans_of_cte("Result", 10), {"sound": 5003}, chromium)


def check_speed(name, lines, verdicts):
    times = check(name, lines, verdicts, chromium) / plain
    assert times < 3, f"The {name} plan took {times:.0f} times as long as a plain one."


check_speed("limited", scans_of_cte("Limit", 100_000), {"blamed": 1, "inherited": 4999})

# These have the other ways in which a pipe can be drawn.
check_speed("unlimited", scans_of_cte("Result", 100_000), {"blamed": 1, "inherited": 5001})
idle = "  ->  Seq Scan on p  (cost=0.00..1.00 rows=5 width=4) (never executed)"
empty = [step(0, "Append", 0, 9000)] + [step(1, "Seq Scan on p", 0, 1), idle] * 2500
check_speed("empty", empty, {"sound": 2501, "idle": 2500})
