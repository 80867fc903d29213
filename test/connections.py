#!/usr/bin/env -S python3 -B
"""Rules 10 and 32: a fresh yard needs no answer from the server, and is the same however it came."""
import contextlib
import threading
import time

from chromium import Browser, Files, Tab, expect

# What can become of a request. The last three hang until the line is mended.
FAULTS = ["refused", "cut off", "answered late", "refused late", "half answered"]


class Line:
    def __init__(self):
        self.fault, self.is_mended = None, threading.Event()

    def mend(self):
        self.fault = None
        self.is_mended.set()

    def files(line):
        class OverTheLine(Files):
            def do_GET(self):
                self.fault = line.fault
                if self.fault in ["answered late", "refused late"]:
                    line.is_mended.wait()
                if self.fault in ["refused", "refused late"]:
                    self.send_error(503)
                elif self.fault != "cut off":
                    super().do_GET()

            def copyfile(self, source, out):
                if self.fault == "half answered":
                    out.write(source.read(100))
                    line.is_mended.wait()
                super().copyfile(source, out)

        return OverTheLine


@contextlib.contextmanager
def loaded_page(fault):
    print(f"With requests {fault or 'answered'}", flush=True)
    line = Line()
    with Browser(line.files()) as browser:
        tab = Tab(browser)
        line.fault = fault
        yield tab, line


def wait_for_yard(tab, title):
    """Gives the yard's figures, and its whole picture."""
    tab.wait_for(title, lambda: tab.texts("h2") == [title] and tab.figures(), seconds=10)
    return tab.figures(), tab.ask("document.querySelector('.scene').outerHTML")


def choose(tab, load):
    tab.click(".loads button", load)
    return wait_for_yard(tab, f"{load} load No. 8")


def open_fresh_washing(tab):
    tab.click(".basket")
    return wait_for_yard(tab, "Light load No. 8")


def every_connection_gives_the_same_yards():
    with loaded_page(None) as (tab, line):
        light, heavy, full = open_fresh_washing(tab), choose(tab, "Heavy"), choose(tab, "Full")
        expect((light[0], heavy[0]), ("38 70 0 4", "27 81 0 8"), "the figures")

    for fault in FAULTS:
        with loaded_page(fault) as (tab, line):
            expect(open_fresh_washing(tab) == light, True, "the same Light yard")
            expect(choose(tab, "Heavy") == heavy, True, "the same Heavy yard")
            line.mend()
            expect(choose(tab, "Full") == full, True, "the same Full yard, once the line is mended")

            # A change of mind ends the worker that was at work, so the next has to be fetched.
            line.is_mended.clear()
            line.fault = fault
            tab.click(".loads button", "Heavy")
            expect(choose(tab, "Light") == light, True, "the same Light yard, as the last choice")


def expect_mending_to_change_nothing(tab, line):
    tab.ask("""
      var changes = 0
      new MutationObserver(records => changes += records.length)
        .observe(document.body, { subtree: true, childList: true, characterData: true })
    """)
    line.mend()
    time.sleep(2)
    expect(tab.ask("changes"), 0, "changes to the page after a late answer")


def a_late_answer_changes_nothing(fault):
    with loaded_page(fault) as (tab, line):
        open_fresh_washing(tab)
        tab.set_media({"prefers-reduced-motion": "reduce"})
        tab.steal("Orange mitten, hand")
        expect_mending_to_change_nothing(tab, line)
        expect(tab.figures(), "48 70 1 4", "the attempt")


def a_wait_that_is_called_off_stays_off():
    with loaded_page("answered late") as (tab, line):
        tab.click(".basket")
        tab.click(".ball", "1")
        time.sleep(2)
        expect_mending_to_change_nothing(tab, line)
        expect((tab.texts("h2"), tab.figures()), (["The First Thread"], "40 69 0 3"), "the yard")


every_connection_gives_the_same_yards()
a_late_answer_changes_nothing("answered late")
a_late_answer_changes_nothing("refused late")
a_wait_that_is_called_off_stays_off()
