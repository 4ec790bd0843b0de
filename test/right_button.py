#!/usr/bin/env python3
"""Drags with the right mouse button, which a page test can't do, and expects no pole."""
import signal

from driver import new_tab, serve


def main():
    signal.alarm(600)
    with new_tab() as tab:
        tab.load(serve())
        tab.press("New tent")
        tab.wait_for("!document.querySelector('.pole')")
        tab.drag([(300, 520), (300, 320)], button="right")

        # Once a later and shorter stroke shows, the page has dealt with that one too.
        tab.drag([(600, 520), (600, 400)])
        tab.wait_for("!!document.querySelector('.outline[d^=\"M 600\"]')")
        length = tab.read("document.querySelectorAll('dd')[1].textContent")
        assert length == "1.2 m", length


if __name__ == "__main__":
    main()
