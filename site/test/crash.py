#!/usr/bin/env python3
"""Kills the browser two seconds after it prints, and sees what the page remembers.

A page test's browser never loses what it has stored, so only this can show it.
"""
import json
import sys
import time

sys.dont_write_bytecode = True
from chromium import serve_site
from page import enter, new_profile, open_page, press

# This opens Print tags the moment that there's a tab to click, which is sooner than anyone could.
OPEN_PRINT_TAGS = """{
  new MutationObserver((_, observer) => {
    const tab = named("[role=tab]", "Print tags");
    if (tab) { observer.disconnect(); tab.click(); }
  }).observe(document, {childList: true, subtree: true});
}"""

OFFER = """field("First serial")?.value + " is " +
  document.querySelector(".label .code")?.textContent"""

ORDER = """document.querySelector(".totals")?.textContent ||
  document.querySelector(".tool .alert")?.textContent"""
NOTHING_MISSING = "No tags are missing, so there's nothing to print."


def doomed_browser(profile, address):
    return open_page(address, profile, OPEN_PRINT_TAGS)


def expect(browser, script, wanted):
    deadline = time.monotonic() + 10
    while (found := browser.evaluate(script)) != wanted:
        assert time.monotonic() < deadline, f"The page should show {wanted}, but shows {found}."
        time.sleep(0.05)


def expect_offer(browser, wanted):
    expect(browser, OFFER, wanted)


def press_print(browser):
    """Unlike `press`, this gives the page no time afterward."""
    browser.evaluate('named("button", "Print").click()')


def use_print_command(browser):
    browser.call("Page.printToPDF")


def crash_after_each_way_of_printing(profile, address):
    for offer, print_sheet in [("1 is P-P1-01-S", press_print), ("22 is P-P1-0P-E", use_print_command)]:
        with doomed_browser(profile, address) as browser:
            expect_offer(browser, offer)
            print_sheet(browser)
            time.sleep(2)
    with doomed_browser(profile, address) as browser:
        expect_offer(browser, "43 is P-P1-1B-4")


def crash_after_an_order(profile, address):
    with doomed_browser(profile, address) as browser:
        press(browser, "Several days")
        expect(browser, ORDER, "443 tags on 24 sheets")
        press_print(browser)
        time.sleep(2)
    with doomed_browser(profile, address) as browser:
        expect_offer(browser, "15 is P-P1-0F-X")
        enter(browser, "Date", "2027-03-06")
        expect(browser, f'({OFFER}).split(" ")[0]', "39")
        press(browser, "Several days")
        expect(browser, ORDER, NOTHING_MISSING)


def crash_with_a_large_log(profile, address):
    with doomed_browser(profile, address) as browser:
        browser.evaluate(f"localStorage.setItem('printed', {json.dumps(large_version_2_log())})")
        time.sleep(2)  # The text has to reach the browser from its tab.
        browser.quit()
    with doomed_browser(profile, address) as browser:
        expect_offer(browser, "22 is P-P1-0P-E")
        press_print(browser)
        time.sleep(2)
    with doomed_browser(profile, address) as browser:
        expect_offer(browser, "43 is P-P1-1B-4")
        open_largest_order(browser)
        expect(browser, ORDER, "2,000 tags on 98 sheets")
        use_print_command(browser)
        time.sleep(2)
    with doomed_browser(profile, address) as browser:
        open_largest_order(browser)
        expect(browser, ORDER, NOTHING_MISSING)


def open_largest_order(browser):
    """It has 2,000 tags, if Pool has 42 for 1 March already."""
    press(browser, "Several days")
    enter(browser, "Pool on 1 Mar 2027", "1000")
    enter(browser, "Front desk on 1 Mar 2027", "622")


def large_version_2_log():
    """Pool's first sheet among 15,000 others, as version 2 saved them (see old_saves.tests)."""
    layout = {
        "alphabet": {"characters": "0123456789ABCDEFGHJKMNPQRSTVWXYZ"},
        "order": ["place", "date", "serial"],
        "place_width": 1, "dating": {"count": 2}, "serial_width": 2, "check": "luhn",
    }
    run = {"layout": layout, "mark": "P", "last": 21, "is_given_up": False, "keep_days": 90}
    runs = [{**run, "name": f"Hut {n}", "day": 20877 - n % 90} for n in range(15_000)]
    return json.dumps({"runs": runs + [{**run, "name": "Pool", "day": 20878}]}, separators=",:")


def main():
    address = serve_site()
    for trial in [crash_after_each_way_of_printing, crash_after_an_order, crash_with_a_large_log]:
        with new_profile() as profile:
            trial(profile, address)


main()
