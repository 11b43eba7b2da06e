"""The built site in a Chromium whose graphics can be restarted, which a page test can't do."""
import contextlib
import fcntl
import functools
import http.server
import json
import os
import select
import shutil
import subprocess
import tempfile
import threading
import time

PATIENCE = 120  # Seconds, for anything that's waited for.

# Canvases are only lost if a GPU draws them, so this gives Chromium one that's run in software.
FLAGS = [
    "--headless", "--remote-debugging-pipe", "--disable-background-networking", "--enable-gpu",
    "--ignore-gpu-blocklist", "--use-gl=angle", "--use-angle=swiftshader",
    "--enable-unsafe-swiftshader", "--disable-gpu-process-crash-limit",
    # These turn multisampling off, since with it a shape's edge depends on what else is drawn at the
    # same moment. The first two do that for the canvas, and the last for the sheet on which Chromium
    # packs small shapes. same_strokes_same_pixels.py fails if the drawing is unsteady again.
    "--msaa_is_slow=1", "--msaa_is_slow_2=1", "--avoid_stencil_buffers=1",
]

HELPERS = """
  const restored = new Set();
  addEventListener("contextrestored", event => restored.add(event.target), true);
  const canvases = () => [...document.querySelectorAll("canvas")];
  const button = words => [...document.querySelectorAll("button:enabled")]
    .find(each => each.innerText === words);

  // While this is set, every frame is at that time, so that moving pictures can be compared.
  let heldTime = null;
  const onFrame = requestAnimationFrame.bind(window);
  window.requestAnimationFrame = draw => onFrame(now => draw(heldTime ?? now));

  // It reads copies, since Chromium takes a canvas off the GPU if it's often read.
  async function pictures() {
    heldTime = 1e9;
    for (let i = 0; i < 3; i++) await new Promise(onFrame);
    const boxes = canvases().map(canvas => canvas.getBoundingClientRect());
    const copies = canvases().map(canvas => {
      const pen = new OffscreenCanvas(canvas.width, canvas.height).getContext("2d");
      pen.drawImage(canvas, 0, 0);
      return pen.getImageData(0, 0, canvas.width, canvas.height).data;
    });
    heldTime = null;
    return Promise.all(copies.map(async (pixels, i) => {
      if (pixels.every(byte => byte === 0)) return "blank";
      const [digest] = new Uint32Array(await crypto.subtle.digest("SHA-1", pixels));
      return `${digest} at ${Math.round(boxes[i].width)}x${Math.round(boxes[i].height)}`;
    }));
  }
"""


def check(what, found, expected):
    assert found == expected and "blank" not in found, f"{what}: {found}, and not {expected}"


class Page:
    def __init__(self, commands, replies):
        self.commands, self.replies = commands, replies
        self.unread, self.sent = b"", 0
        target = self.call("Target.createTarget", url="about:blank")
        self.session = self.call("Target.attachToTarget", flatten=True, **target)["sessionId"]

    def call(self, method, **params):
        self.sent += 1
        message = {"id": self.sent, "method": method, "params": params}
        if not method.startswith(("Target.", "Browser.")):
            message["sessionId"] = self.session
        os.write(self.commands, json.dumps(message).encode() + b"\0")
        while True:
            while b"\0" not in self.unread:
                assert select.select([self.replies], [], [], PATIENCE)[0], f"no reply to {method}"
                more = os.read(self.replies, 1 << 20)
                assert more, "Chromium has gone"
                self.unread += more
            text, self.unread = self.unread.split(b"\0", 1)
            reply = json.loads(text)
            if reply.get("id") == self.sent:
                assert "error" not in reply, reply
                return reply["result"]

    def run(self, script):
        reply = self.call("Runtime.evaluate", expression=script, awaitPromise=True, returnByValue=True)
        assert "exceptionDetails" not in reply, reply
        return reply["result"].get("value")

    def wait_until(self, condition):
        deadline = time.monotonic() + PATIENCE
        while not self.run(f"Boolean({condition})"):
            assert time.monotonic() < deadline, f"it never came true that {condition}"
            time.sleep(0.05)

    def wait_for_button(self, words):
        self.wait_until(f"window.isReady && button({json.dumps(words)})")

    def press(self, *buttons):
        """This leaves the pointer where it is, so that no card is lit by chance."""
        for words in buttons:
            self.wait_for_button(words)
            self.run(f"button({json.dumps(words)}).click()")

    def click_at(self, x, y):
        for kind in ["mouseMoved", "mousePressed", "mouseReleased"]:
            self.call("Input.dispatchMouseEvent", type=kind, x=x, y=y, button="left", clickCount=1)
        self.call("Input.dispatchMouseEvent", type="mouseMoved", x=0, y=0)

    def resize(self, width):
        self.call("Emulation.setDeviceMetricsOverride",
                  width=width, height=800, deviceScaleFactor=1, mobile=False)

    def set_animated(self, is_animated):
        motion = "no-preference" if is_animated else "reduce"
        self.call("Emulation.setEmulatedMedia",
                  features=[{"name": "prefers-reduced-motion", "value": motion}])

    def text(self, selector):
        return self.run(f"document.querySelector({json.dumps(selector)}).innerText")

    def pictures(self):
        """A text for each canvas, which changes if any of its pixels does, or its size on the screen."""
        return self.run("pictures()")

    def restart_graphics(self):
        """Returns when the browser has taken every canvas away, and given it back."""
        self.run("restored.clear()")
        self.call("Browser.crashGpuProcess")
        self.wait_until("canvases().every(canvas => restored.has(canvas))")


class QuietHandler(http.server.SimpleHTTPRequestHandler):
    def log_message(self, *_):
        pass


@contextlib.contextmanager
def open_page(convoy, is_animated=False):
    """Opens the first screen with nothing on record, with this convoy in the box."""
    handler = functools.partial(QuietHandler, directory=os.environ["SITE"])
    server = http.server.ThreadingHTTPServer(("127.0.0.1", 0), handler)
    threading.Thread(target=server.serve_forever, daemon=True).start()
    with server, chromium() as page:
        page.call("Page.enable")
        page.call("Page.addScriptToEvaluateOnNewDocument", source=HELPERS + "window.isReady = true;")
        page.resize(1280)
        page.set_animated(is_animated)
        page.call("Page.navigate", url=f"http://127.0.0.1:{server.server_port}/?convoy={convoy}")
        page.wait_for_button("Take command")
        yield page
        server.shutdown()


@contextlib.contextmanager
def chromium():
    program = os.environ.get("CHROME_PATH") or shutil.which("chromium")
    assert program, "Chromium isn't on PATH, and CHROME_PATH isn't set"
    (its_input, commands), (replies, its_output) = os.pipe(), os.pipe()

    def connect():
        # Chromium expects the pipes as files 3 and 4.
        ends = [fcntl.fcntl(end, fcntl.F_DUPFD_CLOEXEC, 5) for end in (its_input, its_output)]
        for number, end in zip([3, 4], ends):
            os.dup2(end, number)

    with tempfile.TemporaryDirectory(ignore_cleanup_errors=True) as profile:
        # Root can't have Chromium's sandbox.
        flags = FLAGS + [f"--user-data-dir={profile}"] + ["--no-sandbox"] * (os.geteuid() == 0)
        process = subprocess.Popen(
            [program, *flags], preexec_fn=connect, close_fds=False, stderr=subprocess.DEVNULL)
        os.close(its_input)
        os.close(its_output)
        try:
            yield Page(commands, replies)
        finally:
            process.terminate()
            process.wait()
            os.close(commands)
            os.close(replies)
