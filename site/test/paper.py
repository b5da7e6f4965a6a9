#!/usr/bin/env python3
"""Prints two full sheets of each label to PDF, and then an order, and measures what comes out.

A page test has the print styles but no paper, so only this sees the paper's size, its margins, any
shrinking to fit, and a blank sheet between two full ones.
"""
import base64
import re
import sys
import zlib

sys.dont_write_bytecode = True
from chromium import serve_site
from page import enter, new_profile, open_page, press

A4, LETTER = (210.0, 297.0), (215.9, 279.4)

# The paper, the labels to a sheet, and the left, top, right and bottom of them all, in millimeters.
SHEETS = {
    "luggage": (A4, 10, (4.65, 6.0, 205.35, 291.0)),
    "standard": (A4, 21, (7.25, 15.15, 202.75, 281.85)),
    "small": (A4, 40, (9.7, 21.5, 200.3, 275.5)),
    "key_fob": (A4, 65, (4.75, 10.7, 205.25, 286.3)),
    "shipping": (LETTER, 10, (3.97, 12.7, 211.93, 266.7)),
    "address": (LETTER, 30, (4.76, 12.7, 211.14, 266.7)),
}

# Chromium rounds paper and boxes to its pixels, which are 0.26 mm.
TOLERANCE = 0.3
MM_PER_POINT = 25.4 / 72


def red_boxes(drawing, paper_height):
    """The red rectangles that a page draws, as left, top, right and bottom."""
    boxes, saved, words = [], [], drawing.split()
    scale_x, scale_y, x, y, is_red = 1, 1, 0, 0, False
    for at, word in enumerate(words):
        if word == b"q":
            saved.append((scale_x, scale_y, x, y, is_red))
        elif word == b"Q":
            scale_x, scale_y, x, y, is_red = saved.pop()
        elif word == b"cm":
            a, _, _, d, e, f = map(float, words[at - 6:at])
            scale_x, scale_y, x, y = scale_x * a, scale_y * d, x + scale_x * e, y + scale_y * f
        elif word == b"rg":
            is_red = words[at - 3:at] == [b"1", b"0", b"0"]
        elif word == b"re" and is_red and words[at + 1] == b"f":
            left, top, width, height = map(float, words[at - 4:at])
            xs = [(x + scale_x * it) * MM_PER_POINT for it in (left, left + width)]
            ys = [paper_height - (y + scale_y * it) * MM_PER_POINT for it in (top, top + height)]
            boxes.append((min(xs), min(ys), max(xs), max(ys)))
    return boxes


def pages(pdf):
    """Each page's size, and its red rectangles."""
    page = rb"/Type /Page\b.*?/MediaBox \[0 0 (\S+) (\S+)\].*?/Contents (\d+) 0 R"
    for width, height, contents in re.findall(page, pdf, re.S):
        size = (float(width) * MM_PER_POINT, float(height) * MM_PER_POINT)
        stream = re.search(rb"\n%s 0 obj.*?stream\n(.*?)\nendstream" % contents, pdf, re.S)
        yield size, red_boxes(zlib.decompress(stream[1]), size[1])


def is_near(found, wanted):
    return all(abs(a - b) < TOLERANCE for a, b in zip(found, wanted))


def wait_for_labels(browser, count):
    browser.evaluate(f'until(() => document.querySelectorAll(".label").length == {count})')


def print_pages(browser):
    """Each label is filled with red first, so that it can be found in the PDF."""
    browser.evaluate('document.querySelectorAll(".label").forEach(it => it.style.background = "#f00")')
    pdf = browser.call("Page.printToPDF", preferCSSPageSize=True, printBackground=True)
    return list(pages(base64.b64decode(pdf["data"])))


def check(browser, label, paper, count, extent):
    enter(browser, "Label size", label)
    wait_for_labels(browser, count)
    enter(browser, "How many", str(2 * count))
    wait_for_labels(browser, 2 * count)
    printed = print_pages(browser)
    assert len(printed) == 2, f"{label}: two sheets took {len(printed)} pages"
    for size, boxes in printed:
        assert is_near(size, paper), f"{label}: the paper is {size}"
        assert len(boxes) == count, f"{label}: a sheet has {len(boxes)} labels"
        lefts, tops, rights, bottoms = zip(*boxes)
        found = (min(lefts), min(tops), max(rights), max(bottoms))
        assert is_near(found, extent), f"{label}: the labels cover {found}"


def check_order(browser):
    """It has one tag for each place, after two rows of used labels."""
    press(browser, "Several days")
    enter(browser, "Percent of the busiest week", "1")
    enter(browser, "To", "2027-03-01")
    enter(browser, "Labels already used", "6")
    printed = print_pages(browser)
    assert len(printed) == 6, f"an order for six places took {len(printed)} pages"
    for at, (size, boxes) in enumerate(printed):
        top = 15.15 + (2 * 38.1 if at == 0 else 0)
        assert is_near(size, A4) and len(boxes) == 1, f"page {at + 1} of the order has {boxes}"
        assert is_near(boxes[0], (7.25, top, 70.75, top + 38.1)), f"page {at + 1} has {boxes}"


def check_each_label(browser):
    for label, sheet in SHEETS.items():
        check(browser, label, *sheet)


def main():
    address = serve_site()
    for trial in [check_each_label, check_order]:
        with new_profile() as profile, open_page(address, profile) as browser:
            press(browser, "Print tags")
            trial(browser)


main()
