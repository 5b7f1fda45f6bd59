"""Plays the built site in Chromium, for what a page test can't set up: a zoom that outlasts its
pinch, and a minimum font size. It speaks the DevTools protocol over a pipe."""
import contextlib, fcntl, functools, http.server, json, os, shutil, subprocess, sys, tempfile
import threading, time

KINDS = {"pennies": 20, "nickels": 10, "dimes": 13, "quarters": 8, "halves": 2}
PIGS = {
    "pink": KINDS,
    "blue": {**KINDS, "pennies": 0, "nickels": 0, "dimes": 20},
    "green": {**KINDS, "pennies": 0, "nickels": 12, "dimes": 14},
    "gold": KINDS,
}

# Drawing is slow without a real GPU, and these scripts only look at what lies over the picture.
NO_DRAWING = "GPURenderPassEncoder.prototype.draw = () => {}"

# A newcomer's show starts after nine seconds, and mustn't cut in on a slow machine.
NO_LONG_TIMERS = "setTimeout = (start => (run, ms, ...more) => ms > 8000 ? 0 : start(run, ms, ...more))(setTimeout)"


def save(price, counter={}, jar={}, stars=[0] * 6, has_played=True):
    """Pink is in play, and its ball is for sale."""

    def pig(breed, price=20, counter={}, jar={}, stars=[0] * 6):
        counter, jar = ({kind: coins.get(kind, 0) for kind in KINDS} for coins in (counter, jar))
        inside = {kind: PIGS[breed][kind] - counter[kind] - jar[kind] for kind in KINDS}
        bank = {"breed": breed, "inside": inside, "counter": counter, "jar": jar, "price": price}
        return {"bank": bank, "toy": "ball", "stars": stars, "put_backs": 0}

    pigs = [pig("pink", price, counter, jar, stars), pig("blue"), pig("green"), pig("gold")]
    return json.dumps({"progress": {"current": "pink", "pigs": pigs}, "has_played": has_played})


class QuietHandler(http.server.SimpleHTTPRequestHandler):
    def log_message(self, *_):
        pass


@contextlib.contextmanager
def open_tab(minimum_font_size=0):
    program = os.environ.get("CHROME") or os.environ.get("CHROME_PATH") or shutil.which("chromium")
    if not program:
        with open(os.environ["SKIP_FILE"], "w") as file:
            file.write("There's no Chromium.")
        sys.exit(0)

    handler = functools.partial(QuietHandler, directory=os.environ["SITE"])
    server = http.server.ThreadingHTTPServer(("127.0.0.1", 0), handler)
    threading.Thread(target=server.serve_forever, daemon=True).start()
    (its_input, commands), (replies, its_output) = os.pipe(), os.pipe()

    # Chromium reads descriptor 3 and writes 4.
    def connect():
        ends = [fcntl.fcntl(end, fcntl.F_DUPFD_CLOEXEC, 10) for end in (its_input, its_output)]
        os.dup2(ends[0], 3)
        os.dup2(ends[1], 4)

    with tempfile.TemporaryDirectory(ignore_cleanup_errors=True) as profile:
        flags = [
            "--headless", "--remote-debugging-pipe", f"--user-data-dir={profile}",
            "--disable-background-networking", "--disable-dev-shm-usage", "--mute-audio",
            "--enable-unsafe-webgpu", "--enable-features=Vulkan", "--use-vulkan=swiftshader",
            "--use-webgpu-adapter=swiftshader", "--use-angle=swiftshader",
            f"--blink-settings=minimumFontSize={minimum_font_size}",
        ]
        # Chromium won't start its own sandbox as root.
        if os.geteuid() == 0:
            flags.append("--no-sandbox")
        browser = subprocess.Popen(
            [program, *flags], preexec_fn=connect, close_fds=False,
            stdout=subprocess.DEVNULL, stderr=subprocess.DEVNULL,
        )
        os.close(its_input)
        os.close(its_output)
        try:
            yield Tab(commands, replies, f"http://127.0.0.1:{server.server_port}")
        finally:
            os.close(commands)
            browser.terminate()
            browser.wait()
            server.shutdown()


class Tab:
    def __init__(self, commands, replies, origin):
        self.commands, self.replies, self.origin = commands, replies, origin
        self.unread, self.last_id, self.session = b"", 0, {}
        target = self.call("Target.createTarget", url="about:blank")
        self.session = self.call("Target.attachToTarget", flatten=True, **target)
        self.call("Page.enable")
        for script in (NO_DRAWING, NO_LONG_TIMERS):
            self.call("Page.addScriptToEvaluateOnNewDocument", source=script)

    def call(self, method, **params):
        self.last_id += 1
        command = {"id": self.last_id, "method": method, "params": params, **self.session}
        os.write(self.commands, json.dumps(command).encode() + b"\0")
        while True:
            while b"\0" not in self.unread:
                more = os.read(self.replies, 1 << 20)
                assert more, "Chromium has gone"
                self.unread += more
            text, self.unread = self.unread.split(b"\0", 1)
            reply = json.loads(text)
            if reply.get("id") == self.last_id:
                assert "error" not in reply, (method, reply)
                return reply["result"]

    def run(self, script):
        reply = self.call("Runtime.evaluate", expression=script, awaitPromise=True, returnByValue=True)
        assert "exceptionDetails" not in reply, (script, reply)
        return reply["result"].get("value")

    def wait_for(self, script):
        deadline = time.monotonic() + 120
        while not self.run(script):
            assert time.monotonic() < deadline, f"never true: {script}"
            time.sleep(0.05)

    def frames(self, count=3):
        self.run(f"(async () => {{ for (let k = 0; k < {count}; k++) await new Promise(requestAnimationFrame) }})()")

    def resize(self, width, height, is_phone=False):
        self.call("Emulation.setDeviceMetricsOverride", width=width, height=height, deviceScaleFactor=1, mobile=is_phone)
        self.call("Emulation.setTouchEmulationEnabled", enabled=is_phone, maxTouchPoints=5)
        self.frames()

    def load(self, save):
        """The save is stored from the site's list of files, where no game is running."""
        self.call("Page.navigate", url=f"{self.origin}/assets/")
        self.wait_for("location.pathname == '/assets/'")
        self.run(f"localStorage.setItem('game', {json.dumps(save)})")
        self.call("Page.navigate", url=self.origin)
        self.wait_for("!!document.querySelector('footer')")
        self.frames()

    def reload(self):
        self.run("document.querySelector('footer').remove()")
        self.call("Page.reload")
        self.wait_for("!!document.querySelector('footer')")
        self.frames()

    def boxes(self, selector):
        """The left, top, right and bottom of each match."""
        return self.run(f"""[...document.querySelectorAll({json.dumps(selector)})]
            .map(it => it.getBoundingClientRect()).map(it => [it.left, it.top, it.right, it.bottom])""")

    def place(self, x, y):
        """The pixel at which a point of the world is drawn, as layout.stet has it."""
        width, height = self.boxes("canvas")[0][2:]
        is_wide = width / height >= 0.95
        left, top, across, down = (-165, -300, 610, 385) if is_wide else (-160, -568, 320, 703)
        scale = min(width / across, height / down)
        return (
            (x - left) * scale + (width - across * scale) * 0.5,
            (y - top) * scale + (height - down * scale) * 0.7,
        )

    def shop_place(self, x, y):
        width, height = self.boxes("canvas")[0][2:]
        return self.place(x + 285, y) if width / height >= 0.95 else self.place(x, y - 275)

    def click(self, x, y):
        for kind in ("mousePressed", "mouseReleased"):
            self.call("Input.dispatchMouseEvent", type=kind, x=x, y=y, button="left", clickCount=1)
        self.frames()

    def touch(self, kind, *fingers):
        points = [{"x": x, "y": y, "id": number} for number, (x, y) in enumerate(fingers)]
        self.call("Input.dispatchTouchEvent", type=kind, touchPoints=points)
        self.frames(1)
