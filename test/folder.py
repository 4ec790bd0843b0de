#!/usr/bin/env python3
"""Follows the page's links when it's served in a folder, which a page test can't do."""
import signal

from driver import new_tab, serve


def main():
    signal.alarm(600)
    page = serve()
    with new_tab() as tab:
        tab.load(page)
        tab.press("Heart")
        tab.load(tab.copy_link())
        tab.come_to_rest()
        tab.press("Rub out")
        tab.drag([(400, 325)])
        tab.wait_for("document.querySelectorAll('.pole').length == 2")
        tab.come_to_rest()
        assert tab.read("location.href") == page, tab.read("location.href")

        link = tab.copy_link()
        assert link.startswith(f"{page}#rose."), link
        for address in [link, page]:
            tab.load(address)
            assert tab.poles_and_cords() == [2, 5], tab.poles_and_cords()

        tab.read("navigator.clipboard.writeText = () => Promise.reject(new Error())")
        tab.press("Copy link")
        tab.wait_for("location.hash")
        assert tab.read("location.href") == link, tab.read("location.href")


if __name__ == "__main__":
    main()
