"""Helpers that open the built site in a real Chromium, for what a page test can't set up."""
import contextlib
import http.server
import json
import os
import pathlib
import select
import subprocess
import sys
import tempfile
import threading
import time

PATIENCE_SECONDS = 30


@contextlib.contextmanager
def built_site():
    with tempfile.TemporaryDirectory() as folder:
        project = pathlib.Path(__file__).resolve().parent.parent
        subprocess.run(["stet", "build", "-o", f"{folder}/site"], cwd=project, check=True)
        yield f"{folder}/site"


@contextlib.contextmanager
def open_page(site, is_blocked=lambda path: False):
    """Serves the site, all but the paths that are blocked, to a fresh browser at 1280 by 800."""

    class Handler(http.server.SimpleHTTPRequestHandler):
        def __init__(self, *arguments):
            super().__init__(*arguments, directory=site)

        def do_GET(self):
            self.send_error(404) if is_blocked(self.path) else super().do_GET()

        def log_message(self, *_):
            pass

    server = http.server.ThreadingHTTPServer(("127.0.0.1", 0), Handler)
    threading.Thread(target=server.serve_forever, daemon=True).start()
    with server, tempfile.TemporaryDirectory(ignore_cleanup_errors=True) as profile:
        # Chromium takes its commands on descriptor 3, and answers on 4.
        command = [
            "sh", "-c", 'exec "$@" 3<&0 4>&1 >/dev/null 2>&1', "sh",
            os.environ.get("CHROME_PATH", "chromium"),
            "--headless", "--no-sandbox", "--remote-debugging-pipe", f"--user-data-dir={profile}",
        ]
        with subprocess.Popen(command, stdin=subprocess.PIPE, stdout=subprocess.PIPE) as chromium:
            try:
                yield Page(chromium, f"http://127.0.0.1:{server.server_port}/")
            finally:
                chromium.terminate()
                server.shutdown()


class Page:
    def __init__(self, chromium, address):
        self.chromium, self.unread, self.last_id, self.session = chromium, b"", 0, {}
        self.address = address
        target = self.send("Target.createTarget", url="about:blank")
        self.session = self.send("Target.attachToTarget", flatten=True, **target)
        self.send(
            "Emulation.setDeviceMetricsOverride",
            width=1280, height=800, deviceScaleFactor=1, mobile=False,
        )
        self.send("Page.navigate", url=address)

    def open_another_tab(self):
        return Page(self.chromium, self.address)

    def reload(self):
        self.evaluate("document.body.replaceChildren()")
        self.send("Page.reload")

    def fill_storage(self, room):
        """Leaves room for this many characters."""
        self.evaluate(f"""{{
            let filler = "";
            for (let size = 1 << 23; size >= 1; size /= 2) {{
                try {{ filler = localStorage.filler = filler + "x".repeat(size) }} catch {{}}
            }}
            localStorage.filler = filler.slice({room});
        }}""")

    def send(self, method, **params):
        self.last_id += 1
        message = {"id": self.last_id, "method": method, "params": params, **self.session}
        self.chromium.stdin.write(json.dumps(message).encode() + b"\0")
        self.chromium.stdin.flush()
        while (reply := self.next_message()).get("id") != self.last_id:
            pass

        if "error" in reply:
            sys.exit(f"FAILED: {method}: {reply['error']}")
        return reply["result"]

    def next_message(self):
        while b"\0" not in self.unread:
            is_ready = select.select([self.chromium.stdout], [], [], PATIENCE_SECONDS)[0]
            more = is_ready and os.read(self.chromium.stdout.fileno(), 1 << 20)
            self.unread += more or sys.exit("FAILED: Chromium doesn't answer")

        message, self.unread = self.unread.split(b"\0", 1)
        return json.loads(message)

    def evaluate(self, script):
        reply = self.send("Runtime.evaluate", expression=script, returnByValue=True, awaitPromise=True)
        if "exceptionDetails" in reply:
            sys.exit(f"FAILED: {reply['result'].get('description')}")
        return reply["result"].get("value")

    def wait_for(self, what, script):
        """Returns the script's value, as soon as that's not empty or false."""
        deadline = time.monotonic() + PATIENCE_SECONDS
        while not (value := self.evaluate(script)):
            if time.monotonic() > deadline:
                sys.exit(f"FAILED: {what} never appeared")
            time.sleep(0.1)

        return value

    def wait_for_words(self, words):
        self.wait_for(f"“{words}”", f"document.body.innerText.includes({json.dumps(words)})")

    def click(self, label):
        self.wait_for(f"the button “{label}”", f"""(() => {{
            const button = [...document.querySelectorAll("button:enabled")]
                .find(it => it.textContent.trim() == {json.dumps(label)});
            button?.click();
            return button != null;
        }})()""")

    def put_photo(self, side, width, height):
        """Chooses a grainy JPEG of a face, whose eyes are at 40% and 60% across and 40% down."""
        self.evaluate(f"""(async () => {{
            const grain = new ImageData(509, 509), tile = new OffscreenCanvas(509, 509);
            grain.data.forEach((_, i) => grain.data[i] = i % 4 == 3 ? 90 : Math.sin(i * i) ** 2 * 255);
            tile.getContext("2d").putImageData(grain, 0, 0);

            const canvas = new OffscreenCanvas({width}, {height}), pen = canvas.getContext("2d");
            pen.scale({width} / 100, {height} / 100);
            for (const [color, x, y, across, down] of [
                ["#468", 50, 50, 99, 99], ["#ec9", 50, 48, 24, 28], ["#833", 50, 62, 9, 2],
                ["#111", 40, 40, 3, 2], ["#111", 60, 40, 3, 2],
            ]) {{
                pen.fillStyle = color;
                pen.beginPath();
                pen.ellipse(x, y, across, down, 0, 0, 7);
                pen.fill();
            }}
            pen.setTransform({width} / 1000, 0, 0, {width} / 1000, 0, 0);
            pen.fillStyle = pen.createPattern(tile, "repeat");
            pen.fillRect(0, 0, 9999, 9999);

            const chosen = new DataTransfer();
            chosen.items.add(new File([await canvas.convertToBlob({{type: "image/jpeg"}})], "face.jpg"));
            const field = document.querySelectorAll("input[type=file]")[{["near", "far"].index(side)}];
            field.files = chosen.files;
            field.dispatchEvent(new Event("change", {{bubbles: true}}));
        }})()""")

    def put_creature(self, side, title):
        self.evaluate(f"""document.querySelector("[aria-label='Creature for the {side} picture']").click()""")
        self.click(title)

    def drag(self, side, places):
        """Drags the mouse across a pad, through places that are given in shares of its side."""
        pad = self.evaluate(f"""
            document.querySelector("[aria-label='The {side} picture']").getBoundingClientRect().toJSON()
        """)
        kinds = ["mousePressed"] + ["mouseMoved"] * (len(places) - 1) + ["mouseReleased"]
        for kind, (x, y) in zip(kinds, places + places[-1:]):
            self.send(
                "Input.dispatchMouseEvent", type=kind, button="left", clickCount=1,
                x=pad["x"] + x * pad["width"], y=pad["y"] + y * pad["height"],
            )
