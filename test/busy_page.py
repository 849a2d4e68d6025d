#!/usr/bin/env python3
"""Presses buttons on the built page while it's too busy to draw.

A page test waits for the page after each step, so only a script can do this. It drives Chromium by
its debugging protocol, whose presses queue up behind a busy page just as a person's do.
"""
import functools, http.server, json, os, shutil, subprocess, sys, tempfile, threading, time


class Tab:
    def __init__(self, chromium, profile):
        # Root can't have Chromium's own sandbox. It loads nothing but this project's page.
        flags = ["--no-sandbox"] if os.geteuid() == 0 else []

        # Chromium reads commands from descriptor 3, and answers on 4.
        self.process = subprocess.Popen(
            ["sh", "-c", 'exec "$@" 3<&0 4>&1 >/dev/null 2>&1', "sh", chromium, "--headless",
             *flags, "--remote-debugging-pipe", f"--user-data-dir={profile}"],
            stdin=subprocess.PIPE, stdout=subprocess.PIPE, bufsize=0)
        self.sent, self.unanswered, self.unread, self.session = 0, set(), b"", {}
        target = self.call("Target.createTarget", url="about:blank")
        self.session = self.call("Target.attachToTarget", flatten=True, **target)

    def send(self, method, **params):
        self.sent += 1
        self.unanswered.add(self.sent)
        command = dict(id=self.sent, method=method, params=params, **self.session)
        self.process.stdin.write(json.dumps(command).encode() + b"\0")

    def answers(self):
        """Waits until all that was sent has been handled, and gives the last command's answer."""
        last = None
        while self.unanswered:
            while b"\0" not in self.unread:
                self.unread += self.process.stdout.read(65536) or sys.exit("Chromium has gone")
            text, self.unread = self.unread.split(b"\0", 1)
            message = json.loads(text)
            assert "error" not in message, message
            self.unanswered.discard(message.get("id"))
            if message.get("id") == self.sent:
                last = message["result"]
        return last

    def call(self, method, **params):
        self.send(method, **params)
        return self.answers()

    def run(self, script):
        answer = self.call("Runtime.evaluate", expression=script, awaitPromise=True, returnByValue=True)
        assert "exceptionDetails" not in answer, answer
        return answer["result"].get("value")

    def catch_up(self):
        self.answers()
        for _ in range(3):
            self.run("new Promise(requestAnimationFrame)")

    def open(self, board=None, size=(1440, 900)):
        self.call("Emulation.setDeviceMetricsOverride",
                  width=size[0], height=size[1], deviceScaleFactor=1, mobile=False)
        self.load()
        self.run(f"localStorage.board = {json.dumps(json.dumps(board))}" if board else "localStorage.clear()")
        self.load()

    def load(self):
        self.call("Page.navigate", url=os.environ["URL"])
        while not self.texts(".total"):
            time.sleep(0.05)
        self.catch_up()

    def texts(self, selector):
        return self.run(f"[...document.querySelectorAll({json.dumps(selector)})].map(it => it.textContent)")

    def places(self, selector):
        """The middle of each match that's in the window."""
        return self.run(f"""[...document.querySelectorAll({json.dumps(selector)})]
            .map(it => it.getBoundingClientRect())
            .map(box => ({{x: box.x + box.width / 2, y: box.y + box.height / 2}}))
            .filter(at => at.x > 0 && at.x < innerWidth && at.y > 0 && at.y < innerHeight)""")

    def place(self, label):
        return self.places(f"[aria-label='{label}']")[0]

    def click(self, place):
        for kind in ["mousePressed", "mouseReleased"]:
            self.send("Input.dispatchMouseEvent", type=kind, button="left", clickCount=1, **place)

    def stall_next_click(self):
        """Keeps the page busy after its next click, however fast the machine is."""
        self.run("""addEventListener('click', () => {
            for (const end = performance.now() + 2000; performance.now() < end;);
        }, {once: true})""")

    def click_and_stall(self, place):
        self.stall_next_click()
        self.click(place)
        time.sleep(0.7)

    def state(self):
        self.catch_up()
        return self.texts(".total")[0], self.texts(".lane[data-column=cut] h3")

    def show_plans(self):
        self.click(self.places("[role=tab]")[1])
        self.catch_up()


def expect(found, wanted):
    assert found == wanted, f"found {found}, wanted {wanted}"


def hundred_features():
    def card(i):
        full = dict(id=f"f{i}", name=f"Feature {i}", cost=(5 + i*37 % 86) * 10000, value=2 + i*5 % 9,
                    priority="must" if i < 4 else "should" if i % 2 else "could",
                    needs=[f"g{i % 30}", f"g{(i*7 + i//30 + 1) % 30}"])
        lesser = dict(name=f"Lesser {i}", cost=full["cost"] // 2, value=2, needs=[f"g{i*11 % 30}"])
        return dict(full, fallback=lesser) if i % 2 else full

    work = [dict(id=f"g{i}", name=f"Work {i}", cost=(5 + i*53 % 146) * 10000) for i in range(30)]
    return dict(budget=40000000, features=[card(i) for i in range(100)], groundwork=work)


def a_second_click_does_not_cut_the_card_that_moves_under_it(tab):
    tab.open(hundred_features())
    tab.show_plans()
    for second in ["Cut Feature 6", "Cut Feature 4"]:
        expect(tab.state(), ("£70,110,000", []))
        second_place = tab.place(second)
        tab.click_and_stall(tab.place("Cut Feature 4"))
        tab.click(second_place)
        expect(tab.state(), ("£69,440,000", ["Feature 4"]))

        tab.click(tab.place("Cut Feature 6"))
        expect(tab.state(), ("£68,890,000", ["Feature 4", "Feature 6"]))
        for _ in range(2):
            tab.click(tab.place("Undo"))


TESTS = [a_second_click_does_not_cut_the_card_that_moves_under_it]


class Site(http.server.SimpleHTTPRequestHandler):
    def log_message(self, *_):
        pass


def main():
    named = [os.environ.get("CHROME_PATH"), os.environ.get("CHROME"), "chromium", "google-chrome"]
    chromium = next((name for name in named if name and shutil.which(name)), None)
    assert chromium, "Chromium wasn't found"
    site = functools.partial(Site, directory=os.environ["SITE"])
    server = http.server.ThreadingHTTPServer(("127.0.0.1", int(os.environ["PORT"])), site)
    threading.Thread(target=server.serve_forever, daemon=True).start()
    with tempfile.TemporaryDirectory(ignore_cleanup_errors=True) as profile:
        tab = Tab(chromium, profile)
        try:
            for test in TESTS:
                print(test.__name__, flush=True)
                test(tab)
        finally:
            tab.process.terminate()
            tab.process.wait()


if __name__ == "__main__":
    main()
