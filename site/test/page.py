"""How the scripts use the page: it opens on 1 March 2027, and a control is found by its label."""
import contextlib
import json
import tempfile

from chromium import Chromium

# This runs before the page does. A script's own JavaScript can use these too.
HELPERS = """{
  const now = Date.now, shift = new Date(2027, 2, 1, 9).getTime() - now();
  Date.now = () => now() + shift;

  window.settle = () => new Promise(done => setTimeout(done, 50));

  window.until = async look => {
    for (let tries = 0; tries < 200; tries++) {
      if (look()) return look();
      await settle();
    }
    throw Error("The page has no " + look);
  };

  window.named = (selector, text) =>
    [...document.querySelectorAll(selector)].find(it => it.textContent.trim() == text);

  // A field is given by its label, or by a selector that starts with a class.
  window.field = name => name.startsWith(".") ? document.querySelector(name) :
    document.querySelector(`[aria-label="${name}"]`) ?? named("label", name)?.querySelector("input");
}"""


def new_profile():
    return tempfile.TemporaryDirectory(ignore_cleanup_errors=True)


@contextlib.contextmanager
def open_page(address, profile, first_script=""):
    """The browser is killed afterward, so it has no chance to save anything more."""
    browser = Chromium(profile)
    try:
        browser.open(address, HELPERS + first_script)
        yield browser
    finally:
        browser.kill()


def press(browser, *buttons):
    for button in buttons:
        browser.evaluate(f"""until(() => named("button", {json.dumps(button)})).then(button => {{
          button.click();
          return settle();
        }})""")


def enter(browser, name, text):
    browser.evaluate(f"""until(() => field({json.dumps(name)})).then(input => {{
      input.value = {json.dumps(text)};
      for (const event of ["input", "change"]) input.dispatchEvent(new Event(event, {{bubbles: true}}));
      return settle();
    }})""")
