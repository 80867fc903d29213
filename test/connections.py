#!/usr/bin/env -S python3 -B
"""Rule 25: a fresh yard needs no answer from the server."""
import threading
import time

from chromium import Browser, Files, Tab, expect


class Line:
    """Until `mend`, it leaves requests unanswered."""

    def __init__(self):
        self.is_stalled, self.is_mended = False, threading.Event()

    def mend(self):
        self.is_mended.set()

    def files(line):
        class OverTheLine(Files):
            def do_GET(self):
                if line.is_stalled:
                    line.is_mended.wait()
                super().do_GET()

        return OverTheLine


def wait_for_yard(tab, title):
    tab.wait_for(title, lambda: tab.texts("h2") == [title] and tab.figures(), seconds=10)


line = Line()
with Browser(line.files()) as browser:
    tab = Tab(browser)
    line.is_stalled = True
    tab.click(".basket")
    wait_for_yard(tab, "Light load No. 8")
    expect(tab.figures(), "38 70 0 4", "Light load No. 8")
    tab.click(".loads button", "Heavy")
    wait_for_yard(tab, "Heavy load No. 8")
    expect(tab.figures(), "27 81 0 8", "Heavy load No. 8")
