#!/usr/bin/env python3
"""Opens very wide and very deep plans in the built site, and reads back what it draws."""
import functools, http.server, json, os, re, shutil, subprocess, sys, tempfile, threading, time


def step(depth, title, rows, milliseconds, expected=5):
    return (f"{'  ' * depth}->  {title}  (cost=0.00..1.00 rows={expected} width=4)"
            f" (actual time=0.001..{milliseconds}.000 rows={rows} loops=1)")


def page_showing(report, chromium):
    with tempfile.TemporaryDirectory(ignore_cleanup_errors=True) as folder:
        site = shutil.copytree(os.environ["SITE"], f"{folder}/site")
        # This page saves the report just as a paste would, and then goes on to the site.
        with open(f"{site}/seed.html", "w") as seed:
            saved = json.dumps(json.dumps(report))
            seed.write(f"<script>sessionStorage.report = {saved}; location.replace('/')</script>")

        handler = functools.partial(http.server.SimpleHTTPRequestHandler, directory=site)
        with http.server.ThreadingHTTPServer(("127.0.0.1", 0), handler) as server:
            threading.Thread(target=server.serve_forever, daemon=True).start()
            command = [chromium, "--headless", "--no-sandbox", f"--user-data-dir={folder}/profile",
                       "--virtual-time-budget=500", "--dump-dom",
                       f"http://127.0.0.1:{server.server_port}/seed.html"]
            page = subprocess.run(command, capture_output=True, text=True, timeout=120).stdout
            server.shutdown()
            return page


def check(name, lines, verdicts, chromium):
    started = time.monotonic()
    page = page_showing("\n".join(lines), chromium)
    for tone, expected in verdicts.items():
        drawn = len(re.findall(f'class="[^"]*step-card tone-{tone}', page))
        assert drawn == expected, f"The {name} plan has {drawn} {tone} cards, and not {expected}."
    print(f"The {name} plan took {time.monotonic() - started:.1f} s.")


chromium = os.environ.get("CHROME_PATH") or shutil.which("chromium")
if not chromium:
    with open(os.environ["SKIP_FILE"], "w") as skip:
        skip.write("Chromium isn't installed.")
    sys.exit()

wide = [step(0, "Append", 5, 3000)] + [step(1, f"Seq Scan on p{n}", 5, 1) for n in range(2000)]
check("wide", wide, {"sound": 2001, "blamed": 0}, chromium)
worker = """
        Worker 0:  actual time=0.001..9.000
rows=900 loops=1
          JIT:
            Functions: 4"""
verbose = [line.replace(" (actual", "\n(actual") + worker for line in wide]
check("verbose", verbose, {"sound": 2001, "blamed": 0}, chromium)
deep = [step(depth, "Sort", 500, 500 - depth) for depth in range(499)]
deep.append(step(499, "Seq Scan on t", 500, 1))
check("deep", deep, {"inherited": 499, "blamed": 1}, chromium)
chained = [step(0, "Aggregate", 5, 3000)]
for n in range(1000):
    source = f'CTE Scan on "C{n - 1}"' if n else "Seq Scan on t"
    chained += [f"  CTE C{n}", step(2, source, 5, 1, expected=9000)]
chained += [step(1, "Limit", 5, 1), step(2, 'CTE Scan on "C999"', 5, 1, expected=9000)]
check("chained", chained, {"idle": 1001, "sound": 2, "blamed": 0}, chromium)
