#!/usr/bin/env python3
"""Kills the browser two seconds after it prints, and sees what the page remembers.

A page test's browser never loses what it has stored, so only this can show it.
"""
import contextlib
import sys
import tempfile
import time

sys.dont_write_bytecode = True
from chromium import Chromium, serve_site

# This runs before the page does. It sets the clock to 1 March 2027, and opens Print tags the moment
# that there's a tab to click, which is sooner than anyone could.
FIRST_SCRIPT = """{
  const now = Date.now, shift = new Date(2027, 2, 1, 9).getTime() - now();
  Date.now = () => now() + shift;
  window.named = (selector, text) =>
    [...document.querySelectorAll(selector)].find(it => it.textContent.trim() == text);
  new MutationObserver((_, observer) => {
    const tab = named("[role=tab]", "Print tags");
    if (tab) { observer.disconnect(); tab.click(); }
  }).observe(document, {childList: true, subtree: true});
}"""

OFFER = """named("label", "First serial")?.querySelector("input").value + " is " +
  document.querySelector(".label .code")?.textContent"""


@contextlib.contextmanager
def doomed_browser(profile, address):
    browser = Chromium(profile)
    try:
        browser.open(address, FIRST_SCRIPT)
        yield browser
    finally:
        browser.kill()


def expect_offer(browser, wanted):
    deadline = time.monotonic() + 10
    while (offer := browser.evaluate(OFFER)) != wanted:
        assert time.monotonic() < deadline, f"The first serial should be {wanted}, but {offer}."
        time.sleep(0.05)


def press_print(browser):
    browser.evaluate('named("button", "Print").click()')


def main():
    address = serve_site()
    with tempfile.TemporaryDirectory(ignore_cleanup_errors=True) as profile:
        with doomed_browser(profile, address) as browser:
            expect_offer(browser, "1 is P-P1-01-S")
            press_print(browser)
            time.sleep(2)
        with doomed_browser(profile, address) as browser:
            expect_offer(browser, "22 is P-P1-0P-E")


main()
