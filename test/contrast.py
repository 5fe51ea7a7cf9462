#!/usr/bin/env python3
"""Checks in Chromium that the buttons of the built page can be read. A page test can't see colors."""
import functools, http.server, json, os, shutil, subprocess, sys, tempfile, threading

LEAST_CONTRAST = 4.5  # WCAG's, for text.

# The buttons to press, to reach each of the others.
SCREENS = [
    ["Spring!"],
    ["Spring!", "Skip", "Notebook"],
    ["Spring!", "Skip", "Hat A"],
    ["How to play"],
    ["Paper 6", "Honors"],
    ["Paper 6", "Your diploma"],
]

# This runs in the page, and gives each button's name, contrast and size of type.
MEASURE = """(async () => {
  const pause = () => new Promise(done => setTimeout(done, 100))
  const name = button => (button.ariaLabel || button.textContent).trim()
  const buttons = () => [...document.querySelectorAll('button')]
  const press = async wanted => {
    while (!buttons().some(it => name(it) == wanted)) await pause()
    buttons().find(it => name(it) == wanted).click()
    await pause()
  }

  // A canvas lays the colors over each other, however they're written.
  const pen = new OffscreenCanvas(1, 1).getContext('2d', { willReadFrequently: true })
  const luminance = colors => {
    for (const color of colors) { pen.fillStyle = color; pen.fillRect(0, 0, 1, 1) }
    const [r, g, b] = [...pen.getImageData(0, 0, 1, 1).data].map(byte => byte / 255)
      .map(c => c <= 0.04045 ? c / 12.92 : ((c + 0.055) / 1.055) ** 2.4)
    return 0.2126 * r + 0.7152 * g + 0.0722 * b
  }
  const behind = element =>
    element ? [...behind(element.parentElement), getComputedStyle(element).backgroundColor] : ['white']
  const measure = button => {
    const style = getComputedStyle(button)
    const both = [behind(button), [...behind(button), style.color]].map(it => luminance(it) + 0.05)
    return [name(button), Math.max(...both) / Math.min(...both), parseFloat(style.fontSize)]
  }

  for (const step of STEPS) await press(step)
  return buttons().filter(it => !it.matches(':disabled, [aria-disabled=true]')).map(measure)
})()"""


class Quiet(http.server.SimpleHTTPRequestHandler):
    def log_message(self, *_):
        pass


class Chromium:
    """Speaks the DevTools protocol, over the pipes that Chromium expects as files 3 and 4."""

    def __init__(self, profile):
        program = os.environ.get("CHROME_PATH") or shutil.which("chromium") or "google-chrome"
        flags = ["--headless", "--mute-audio", "--remote-debugging-pipe", f"--user-data-dir={profile}"]
        if os.geteuid() == 0:
            flags.append("--no-sandbox")  # It won't start as root otherwise.
        self.process = subprocess.Popen(
            ["sh", "-c", 'exec "$@" 3<&0 4>&1 </dev/null >/dev/null 2>&1', "sh", program, *flags],
            stdin=subprocess.PIPE, stdout=subprocess.PIPE)
        self.session = {}

    def receive(self):
        message = b""
        while (byte := self.process.stdout.read(1)) != b"\0":
            message += byte or sys.exit("Chromium has gone")
        return json.loads(message)

    def call(self, method, until=None, **params):
        message = {"id": 1, "method": method, "params": params, **self.session}
        self.process.stdin.write(json.dumps(message).encode() + b"\0")
        self.process.stdin.flush()
        result = None
        while result is None or until:
            reply = self.receive()
            if "id" in reply:
                result = reply["result"]
            elif reply["method"] == until:
                until = None
        return result

    def open_tab(self):
        target = self.call("Target.createTarget", url="about:blank")
        self.session = self.call("Target.attachToTarget", flatten=True, **target)
        self.call("Page.enable")
        self.call("Page.addScriptToEvaluateOnNewDocument",
                  source="""localStorage.clear(); localStorage.transcript = '{"best":[[6,3]]}'""")

    def buttons_after(self, address, steps):
        self.call("Page.navigate", until="Page.loadEventFired", url=address)
        script = MEASURE.replace("STEPS", json.dumps(steps))
        answer = self.call("Runtime.evaluate", expression=script, awaitPromise=True, returnByValue=True)
        return answer["result"]["value"]


def faults(browser, address):
    browser.call("Emulation.setDeviceMetricsOverride", width=320, height=240, deviceScaleFactor=1, mobile=False)
    diploma = {name: rest for name, *rest in browser.buttons_after(address, ["Paper 6", "Your diploma"])}
    (contrast, size), (model, _) = diploma["Close"], diploma["Sit for honors"]
    if contrast < model or size < 14:
        yield f"Close has a contrast of {contrast:.1f} at {size:.0f}px, and Sit for honors has {model:.1f}"

    for scheme in ["light", "dark"]:
        browser.call("Emulation.setEmulatedMedia", features=[{"name": "prefers-color-scheme", "value": scheme}])
        for steps in SCREENS:
            for name, contrast, _ in browser.buttons_after(address, steps):
                if contrast < LEAST_CONTRAST:
                    yield f"{name} has a contrast of {contrast:.1f} after {steps}, on a {scheme} device"


def main():
    handler = functools.partial(Quiet, directory=os.environ["SITE"])
    server = http.server.ThreadingHTTPServer(("127.0.0.1", 0), handler)
    threading.Thread(target=server.serve_forever, daemon=True).start()
    with tempfile.TemporaryDirectory(ignore_cleanup_errors=True) as profile:
        browser = Chromium(profile)
        deadline = threading.Timer(120, browser.process.terminate)
        deadline.start()
        try:
            browser.open_tab()
            found = list(faults(browser, f"http://127.0.0.1:{server.server_port}/"))
        finally:
            deadline.cancel()
            browser.process.terminate()
            browser.process.wait()
    sys.exit("\n".join(found) or 0)


main()
