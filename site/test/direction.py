#!/usr/bin/env python3
"""Gives places names that read from right to left, and measures where each character is drawn.

A page test can read a sentence's text, but only this sees the order that it's shown in.
"""
import json
import sys
import time

sys.dont_write_bytecode = True
from chromium import serve_site
from page import enter, new_profile, open_page, press

MEASURING = r"""{
  // The characters that are drawn in each block of text, in the order that they were written.
  const blocks = () => {
    const found = new Map(), walker = document.createTreeWalker(document.body, NodeFilter.SHOW_TEXT);
    const range = document.createRange();
    for (let node; node = walker.nextNode();) {
      let block = node.parentElement;
      while (["inline", "contents"].includes(getComputedStyle(block).display)) block = block.parentElement;
      for (const {0: text, index} of node.data.matchAll(/[^\s\p{Cf}]/gu)) {
        range.setStart(node, index);
        range.setEnd(node, index + text.length);
        const box = [...range.getClientRects()].at(-1);
        if (!box) continue;
        if (!found.has(block)) found.set(block, []);
        found.get(block).push({text, left: box.left, top: box.top, bottom: box.bottom});
      }
    }
    return [...found.values()];
  };

  // Each block as it was written and as it's seen from left to right, with no spaces. A name's
  // characters are all shown as its number in brackets, so their own order doesn't matter.
  window.readings = names => blocks().map(characters => {
    names.forEach((name, number) => {
      const letters = name.match(/[^\s\p{Cf}]/gu);
      characters.forEach((_, start) => {
        if (!letters.every((letter, at) => characters[start + at]?.text == letter)) return;
        letters.forEach((_, at) => characters[start + at].text = `[${number}]`);
      });
    });
    let line = 0;
    characters.forEach((it, at) => {
      if (at > 0 && (it.top + it.bottom) / 2 > characters[at - 1].bottom) line++;
      it.line = line;
    });
    const text = list => list.map(it => it.text).join("").replace(/(\[\d\])\1+/g, "$1");
    return [text(characters), text(characters.toSorted((a, b) => a.line - b.line || a.left - b.left))];
  });
}"""


def mistype(browser, name):
    """Brings the notice that names a field, which takes a real key."""
    browser.evaluate(f"field({json.dumps(name)}).focus()")
    browser.call("Input.insertText", text="x")
    browser.evaluate("document.activeElement.blur()")


def readings(browser, names, media):
    browser.call("Emulation.setEmulatedMedia", media=media)
    found = json.loads(browser.evaluate(f"JSON.stringify(readings({json.dumps(names)}))"))
    browser.call("Emulation.setEmulatedMedia", media="screen")
    return found


def wait_for(browser, names, phrase):
    deadline = time.monotonic() + 10
    while not any(phrase.replace(" ", "") in text for text, _ in readings(browser, names, "screen")):
        assert time.monotonic() < deadline, f"The page has no {phrase}"


def check_description(browser):
    names = ["المسبح", "المطعم", "בריכה"]
    press(browser, "Your resort")
    for name in names[:2]:
        enter(browser, "New place", name)
        press(browser, "Add place")
    enter(browser, "Name of place 1", names[2])
    press(browser, "Description")
    wait_for(browser, names, "For example")
    for media in ["screen", "print"]:
        seen = "\n".join(shown for _, shown in readings(browser, names, media))
        for wanted in ["1 is [0], 2 is [1].", "P-P1-0K-M is [2], 1 Mar 2027, item 19."]:
            assert wanted.replace(" ", "") in seen, f"No {wanted} on {media}, in:\n{seen}"


# Two places and the resort. Pasted text can have unseen characters that set a direction or end one.
NAMES = [
    ["المسبح", "בריכה", "מלון הים"],
    ["2 גן Spa", "قاعة ٣", "فندق (4)"],
    ["\u202eAnnex", "\u2069גן", "\u2067ים"],
    ["\u2067מים", "גן\u2029עדן", "\u202bים"],
]


def check_every_sentence(browser, names):
    def look(*phrases):
        """Once the page has these phrases, nothing on it may be out of order."""
        for phrase in phrases:
            wait_for(browser, names, phrase)
        for media in ["print", "screen"]:
            for written, shown in readings(browser, names, media):
                assert shown == written, f"With {names!a}, {media} shows {written} as {shown}"

    def give_marks(*marks):
        press(browser, "Your resort")
        for row, mark in enumerate(marks):
            enter(browser, f".week tbody tr:nth-child({row + 1}) .mark", mark)

    # With digits, each mark is a number, and some misreadings pass.
    press(browser, "Digits", "Your resort")
    for field, name in zip(["Name of place 1", "Name of place 2", "Resort"], names):
        enter(browser, field, name)
    press(browser, "Misreadings")
    look("[0] takes in 38 items", "[0], 1")
    press(browser, "Description")
    look("codes at [2]", "1 is [0], 2 is [1], 3 is", "at [0], uses 38")

    press(browser, "Print tags", "Several days")
    enter(browser, "To", "2027-03-01")
    mistype(browser, ".need input")
    look("[0] on 1 Mar 2027: This")
    for number, phrase in [("", "for [0] on 1 Mar"), ("100", "[0] runs out on 1 Mar"), ("2", "[0]")]:
        enter(browser, ".need input", number)
        look(phrase)
    browser.evaluate("dispatchEvent(new Event('beforeprint'))")

    give_marks("2", "1")
    look("printed for [0] and [1] are")
    press(browser, "Print tags")
    enter(browser, "First serial", "1")
    look("the tag for [1], 1 Mar 2027, item 1.")
    press(browser, "Test a code")
    enter(browser, "Code to test", "1-21-01-2")
    look("printed for [0], 1 Mar 2027, item 1.")
    enter(browser, "Code to test", "I-21-01-2")
    look("Ask whether", "[1], 1 Mar 2027, item 1")

    give_marks("1", "1")
    look("[0] and [1] have the same mark")
    give_marks("", "1")
    look("[0] needs a mark of 1")
    enter(browser, ".count", "100")
    look("[0] would have no code for 1 item")
    mistype(browser, ".count")
    look("[0] on Monday")
    enter(browser, "Name of place 2", names[0])
    look("is named “[0]”.")


def main():
    address = serve_site()
    with new_profile() as profile, open_page(address, profile, MEASURING) as browser:
        check_description(browser)
    for names in NAMES:
        with new_profile() as profile, open_page(address, profile, MEASURING) as browser:
            check_every_sentence(browser, names)


main()
