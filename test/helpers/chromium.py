# Drives Chromium, for the scripts that need what a scene's tab lacks.
import contextlib, fcntl, json, os, shutil, subprocess, sys, tempfile, time

from .server import PORT

# The protocol's name for each button, and its bit among those that are down.
BUTTONS = {"left": 1, "right": 2, "middle": 4, "back": 8, "forward": 16}


@contextlib.contextmanager
def browser():
    program = os.environ.get("CHROME_PATH") or shutil.which("chromium") or shutil.which("google-chrome")
    if not program:
        with open(os.environ["SKIP_FILE"], "w") as reason:
            reason.write("Chromium isn't installed.")
        sys.exit()

    # Chromium reads commands from descriptor 3, and responds on 4.
    (its_input, commands), (responses, its_output) = os.pipe(), os.pipe()

    def connect():
        spares = [fcntl.fcntl(it, fcntl.F_DUPFD, 10) for it in [its_input, its_output]]
        for number, spare in enumerate(spares, 3):
            os.dup2(spare, number)

    with tempfile.TemporaryDirectory() as profile:
        flags = ["--headless", "--remote-debugging-pipe", "--disable-background-networking"]
        if os.geteuid() == 0:
            flags.append("--no-sandbox")  # It won't start as root otherwise.

        process = subprocess.Popen(
            [program, *flags, f"--user-data-dir={profile}"],
            preexec_fn=connect,
            close_fds=False,
            stderr=subprocess.DEVNULL,
        )
        os.close(its_input)
        os.close(its_output)
        chromium = Browser(commands, responses)
        try:
            yield chromium
        finally:
            chromium.send("Browser.close")
            process.wait()


class Browser:
    def __init__(self, commands, responses):
        self.commands, self.responses = commands, responses
        self.unread, self.last_id = b"", 0
        self.questions = []  # What the pages have asked, each of which got a yes.

    def send(self, method, session=None, **params):
        self.last_id += 1
        message = {"id": self.last_id, "method": method, "params": params}
        if session:
            message["sessionId"] = session
        os.write(self.commands, json.dumps(message).encode() + b"\0")
        return self.last_id

    def ask(self, method, session=None, **params):
        id = self.send(method, session, **params)
        while True:
            while b"\0" not in self.unread:
                more = os.read(self.responses, 1 << 16)
                assert more, "Chromium has stopped"
                self.unread += more

            text, self.unread = self.unread.split(b"\0", 1)
            message = json.loads(text)
            if message.get("method") == "Page.javascriptDialogOpening":
                self.questions.append(message["params"]["message"])
                self.send("Page.handleJavaScriptDialog", message["sessionId"], accept=True)
            elif message.get("id") == id:
                assert "result" in message, (method, message)
                return message["result"]


class Tab:
    """A window of 1,280 by 1,000 pixels, in which `name` has signed in."""

    def __init__(self, browser, name):
        self.browser, self.down = browser, ()
        context = browser.ask("Target.createBrowserContext")
        target = browser.ask("Target.createTarget", url="about:blank", **context)
        self.session = browser.ask("Target.attachToTarget", flatten=True, **target)["sessionId"]
        self.ask("Page.enable")
        self.ask("Emulation.setFocusEmulationEnabled", enabled=True)
        self.resize(1280, 1000)
        self.visit("/")
        self.type("[name=email]", f"{name}@example.com")
        self.type("[name=password]", "a-password")
        self.press("Sign in")
        self.wait_for(".shell")

    def ask(self, method, **params):
        return self.browser.ask(method, self.session, **params)

    def run(self, function, *arguments):
        call = f"({function})(...{json.dumps(arguments)})"
        response = self.ask("Runtime.evaluate", expression=call, returnByValue=True, awaitPromise=True)
        assert "exceptionDetails" not in response, response
        return response["result"].get("value")

    def resize(self, width, height):
        size = {"width": width, "height": height, "deviceScaleFactor": 1, "mobile": False}
        self.ask("Emulation.setDeviceMetricsOverride", **size)

    def until(self, function, *arguments):
        for _ in range(600):
            # A page that's being replaced can't respond.
            with contextlib.suppress(AssertionError):
                if result := self.run(function, *arguments):
                    return result
            time.sleep(0.05)
        raise AssertionError((function, arguments, self.run("() => document.body.innerText")))

    def wait_for(self, selector):
        self.until("it => !!document.querySelector(it)", selector)

    def visit(self, address):
        self.run("() => document.documentElement.dataset.left = ''")
        self.ask("Page.navigate", url=f"http://127.0.0.1:{PORT}{address}")
        self.until("() => document.readyState == 'complete' && !document.querySelector('[data-left]')")
        self.wait_for("main")

    def texts(self, selector):
        return self.run("it => [...document.querySelectorAll(it)].map(it => it.innerText)", selector)

    def type(self, selector, text):
        self.click(selector)
        self.ask("Input.insertText", text=text)

    def key(self, key, with_shift=False):
        for type in ["keyDown", "keyUp"]:
            self.ask("Input.dispatchKeyEvent", type=type, key=key, modifiers=8 if with_shift else 0)

    def point_at(self, selector, label=None):
        self.point = self.until(
            """(selector, label) => {
              const element = [...document.querySelectorAll(selector)].find(it =>
                it.checkVisibility() && (!label || it.innerText.trim() == label))
              element.scrollIntoView({ block: "nearest" })
              const box = element.getBoundingClientRect()
              return { x: box.x + box.width / 2, y: box.y + box.height / 2 }
            }""",
            selector,
            label,
        )
        self.mouse("mouseMoved", self.down[0] if self.down else "none")

    def mouse(self, type, button):
        buttons = sum(BUTTONS[it] for it in self.down)
        count = int(type != "mouseMoved")
        details = {"type": type, "button": button, "buttons": buttons, "clickCount": count}
        self.ask("Input.dispatchMouseEvent", **details, **self.point)

    def push(self, button):
        self.down += (button,)
        self.mouse("mousePressed", button)

    def let_go(self, button):
        self.down = tuple(it for it in self.down if it != button)
        self.mouse("mouseReleased", button)

    def click(self, selector, button="left", label=None):
        self.point_at(selector, label)
        self.push(button)
        self.let_go(button)

    def press(self, label):
        self.click("button, a, [role=menuitem]", label=label)
