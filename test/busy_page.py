#!/usr/bin/env python3
"""Presses buttons on the built page while it's too busy to draw.

A page test waits for the page after each step, so only a script can do this. It drives Chromium by
its debugging protocol, whose presses queue up behind a busy page just as a person's do.
"""
import functools, http.server, json, os, shutil, signal, subprocess, sys, tempfile, threading, time


class Tab:
    def __init__(self, chromium, profile, address):
        # Chromium keeps its sandbox unless it's turned off for Stet's own page tests.
        flags = ["--no-sandbox"] if os.environ.get("STET_NO_BROWSER_SANDBOX") == "1" else []

        # Chromium reads commands from descriptor 3, and answers on 4.
        self.process = subprocess.Popen(
            ["sh", "-c", 'exec "$@" 3<&0 4>&1 >/dev/null 2>&1', "sh", chromium, "--headless",
             *flags, "--remote-debugging-pipe", f"--user-data-dir={profile}"],
            stdin=subprocess.PIPE, stdout=subprocess.PIPE, bufsize=0)
        self.sent, self.unanswered, self.unread, self.session = 0, set(), b"", {}
        self.address, self.target = address, None

    def send(self, method, **params):
        self.sent += 1
        self.unanswered.add(self.sent)
        command = dict(id=self.sent, method=method, params=params, **self.session)
        self.process.stdin.write(json.dumps(command).encode() + b"\0")

    def answers(self):
        """Waits until all that was sent has been handled, and gives the last command's answer."""
        last = None
        while self.unanswered:
            while b"\0" not in self.unread:
                self.unread += self.process.stdout.read(65536) or sys.exit("Chromium has gone")
            text, self.unread = self.unread.split(b"\0", 1)
            message = json.loads(text)
            assert "error" not in message, message
            self.unanswered.discard(message.get("id"))
            if message.get("id") == self.sent:
                last = message["result"]
        return last

    def call(self, method, **params):
        self.send(method, **params)
        return self.answers()

    def run(self, script):
        answer = self.call("Runtime.evaluate", expression=script, awaitPromise=True, returnByValue=True)
        assert "exceptionDetails" not in answer, answer
        return answer["result"].get("value")

    def catch_up(self):
        self.answers()
        for _ in range(3):
            self.run("new Promise(requestAnimationFrame)")

    def open(self, board=None, size=(1440, 900)):
        """Starts again in a new tab, on this board or else on the example."""
        self.answers()
        self.session = {}
        if self.target:
            self.call("Target.closeTarget", **self.target)
        self.target = self.call("Target.createTarget", url="about:blank")
        self.session = self.call("Target.attachToTarget", flatten=True, **self.target)
        self.call("Emulation.setDeviceMetricsOverride",
                  width=size[0], height=size[1], deviceScaleFactor=1, mobile=False)
        self.load()
        self.run(f"localStorage.board = {json.dumps(json.dumps(board))}" if board else "localStorage.clear()")
        self.load()

    def load(self):
        self.call("Page.navigate", url=self.address)
        while not self.texts(".total"):
            time.sleep(0.05)
        self.catch_up()

    def texts(self, selector):
        return self.run(f"[...document.querySelectorAll({json.dumps(selector)})].map(it => it.textContent)")

    def places(self, selector):
        """The middle of each match that's in the window."""
        return self.run(f"""[...document.querySelectorAll({json.dumps(selector)})]
            .map(it => it.getBoundingClientRect())
            .map(box => ({{x: box.x + box.width / 2, y: box.y + box.height / 2}}))
            .filter(at => at.x > 0 && at.x < innerWidth && at.y > 0 && at.y < innerHeight)""")

    def place(self, label):
        return self.places(f"[aria-label='{label}']")[0]

    def click(self, place):
        for kind in ["mousePressed", "mouseReleased"]:
            self.send("Input.dispatchMouseEvent", type=kind, button="left", clickCount=1, **place)

    def tap(self, place):
        self.send("Input.dispatchTouchEvent", type="touchStart", touchPoints=[place])
        self.send("Input.dispatchTouchEvent", type="touchEnd", touchPoints=[])

    def drag(self, start, end):
        for kind, place in [("mousePressed", start), ("mouseMoved", end), ("mouseReleased", end)]:
            self.send("Input.dispatchMouseEvent", type=kind, button="left", clickCount=1, **place)

    def press(self, key, text):
        self.send("Input.dispatchKeyEvent", type="keyDown", key=key, text=text)
        self.send("Input.dispatchKeyEvent", type="keyUp", key=key)

    def click_and_stall(self, place):
        """Keeps the page busy after the click, however fast the machine is."""
        self.run("""addEventListener('click', () => {
            for (const end = performance.now() + 2000; performance.now() < end;);
        }, {once: true})""")
        self.click(place)
        time.sleep(0.7)

    def state(self):
        self.catch_up()
        return self.texts(".total")[0], self.texts(".lane[data-column=cut] h3")

    def show_plans(self):
        self.click(self.places("[role=tab]")[1])
        self.catch_up()


def expect(found, wanted):
    assert found == wanted, f"found {found}, wanted {wanted}"


def hundred_features():
    def card(i):
        full = dict(id=f"f{i}", name=f"Feature {i}", cost=(5 + i*37 % 86) * 10000, value=2 + i*5 % 9,
                    priority="must" if i < 4 else "should" if i % 2 else "could",
                    needs=[f"g{i % 30}", f"g{(i*7 + i//30 + 1) % 30}"])
        lesser = dict(name=f"Lesser {i}", cost=full["cost"] // 2, value=2, needs=[f"g{i*11 % 30}"])
        return dict(full, fallback=lesser) if i % 2 else full

    work = [dict(id=f"g{i}", name=f"Work {i}", cost=(5 + i*53 % 146) * 10000) for i in range(30)]
    return dict(budget=40000000, features=[card(i) for i in range(100)], groundwork=work)


def a_second_click_does_not_cut_the_card_that_moves_under_it(tab):
    tab.open(hundred_features())
    tab.show_plans()
    for second in ["Cut Feature 6", "Cut Feature 4"]:
        expect(tab.state(), ("£70,110,000", []))
        second_place = tab.place(second)
        tab.click_and_stall(tab.place("Cut Feature 4"))
        tab.click(second_place)
        expect(tab.state(), ("£69,440,000", ["Feature 4"]))

        tab.click(tab.place("Cut Feature 6"))
        expect(tab.state(), ("£68,890,000", ["Feature 4", "Feature 6"]))
        for _ in range(2):
            tab.click(tab.place("Undo"))


def no_control_takes_a_press_from_before_it_was_shown(tab):
    """Makes each kind of change, and presses wherever a control will be once it's shown."""
    controls = "main :is(button:not([role=tab]), [type=checkbox])"
    for first, reached, press in [
        ("[aria-label='Cut Pipe organ']", controls, tab.click),
        ("[aria-label='Restore Plaza fountain']", controls, tab.tap),
        ("[aria-label='Switch Pipe organ']", ".feature h3", lambda at: tab.drag(at, dict(at, x=950))),
        (".offer button", controls, tab.click),
        ("[role=tab]:last-of-type", ".offer button", tab.click),
        ("[aria-label='Try cutting Pipe organ']", ".tray .primary", tab.click),
        ("[aria-label='Edit Pipe organ']", "dialog .delete", tab.click),
        ("[aria-label='Edit groundwork Understage pit']", "dialog .delete", tab.click),
    ]:
        def outcome():
            return tab.state(), tab.run("localStorage.board"), tab.texts(".tray, dialog h2")

        tab.open(size=(1440, 2400))
        tab.click(tab.places(first)[0])
        wanted, places = outcome(), tab.places(reached)
        assert places, f"nothing matches {reached}"

        tab.open(size=(1440, 2400))
        tab.click_and_stall(tab.places(first)[0])
        for place in places:
            press(place)
        expect(outcome(), wanted)


def nor_does_it_take_a_key(tab):
    for key in [("Enter", "\r"), (" ", " ")]:
        tab.open()
        tab.click_and_stall(tab.place("Switch Pipe organ"))
        tab.press(*key)
        expect(tab.state()[0], "£18,700,000")
        tab.press(*key)
        expect(tab.state()[0], "£20,400,000")


def a_screen_readers_click_counts_though_no_press_came_before_it(tab):
    tab.open()
    for total in ["£18,700,000", "£20,400,000"]:
        tab.run("""document.querySelector("[aria-label='Switch Pipe organ']")
            .dispatchEvent(new MouseEvent('click', {bubbles: true, detail: 1}))""")
        expect(tab.state()[0], total)


def undo_and_redo_take_every_press(tab):
    tab.open()
    for name in ["Pipe organ", "Stage lift", "Extra seating"]:
        tab.click(tab.place(f"Cut {name}"))
        tab.catch_up()
    for button, total in [("Undo", "£20,400,000"), ("Redo", "£16,500,000")]:
        place = tab.place(button)
        tab.click_and_stall(place)
        tab.click(place)
        tab.click(place)
        expect(tab.state()[0], total)


TESTS = [
    a_second_click_does_not_cut_the_card_that_moves_under_it,
    no_control_takes_a_press_from_before_it_was_shown,
    nor_does_it_take_a_key,
    a_screen_readers_click_counts_though_no_press_came_before_it,
    undo_and_redo_take_every_press,
]


class Site(http.server.SimpleHTTPRequestHandler):
    def log_message(self, *_):
        pass


def main():
    named = [os.environ.get("CHROME_PATH"), os.environ.get("CHROME"), "chromium", "google-chrome"]
    chromium = next((name for name in named if name and shutil.which(name)), None)
    assert chromium, "Chromium wasn't found"
    site = functools.partial(Site, directory=os.environ["SITE"])
    server = http.server.ThreadingHTTPServer(("127.0.0.1", 0), site)
    signal.signal(signal.SIGALRM, lambda *_: sys.exit("The page has stopped answering."))
    threading.Thread(target=server.serve_forever, daemon=True).start()
    with tempfile.TemporaryDirectory(ignore_cleanup_errors=True) as profile:
        tab = Tab(chromium, profile, f"http://127.0.0.1:{server.server_port}/")
        try:
            for test in TESTS:
                print(test.__name__, flush=True)
                signal.alarm(180)
                test(tab)
        finally:
            tab.process.terminate()
            tab.process.wait()


if __name__ == "__main__":
    main()
