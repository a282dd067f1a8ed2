#!/usr/bin/env python3
"""Plays the built site in Chromium, and tries the watch book against the browser's real storage.

Stet's page tests take one step at a time, and can't refuse a page its database.
"""
from driver import button, run_checks
from playing import give_up, resume, verdict, watch_on_length


def at_last_camp(browser, address, seed, script=""):
    """Opens a watch on length that has had two escapes."""
    tab = resume(browser, address, watch_on_length(seed, [verdict()] * 2), script)
    tab.wait_for("I can't find it")
    return tab


def expect_watches(tab, count):
    tab.call("Page.bringToFront")
    tab.click("Watch book")
    tab.wait_until(f"document.querySelector('.kind-length dd')?.innerText == '{count}'")
    tab.click("Back to the watch")


def tabs_finish_at_once(browser, address):
    print("Finishing three watches at the same moment", flush=True)
    tabs = [at_last_camp(browser, address, seed) for seed in [1, 2, 3]]
    give_up_button = button("I can't find it")
    for tab in tabs:
        tab.run(f"(window.signal = new BroadcastChannel('now')).onmessage = () => {give_up_button}.click(); 0")
    tabs[0].run("new BroadcastChannel('now').postMessage('')")
    for tab in tabs:
        expect_watches(tab, 3)


# The page's writes are begun, and never reach the disk, until it has been loaded again.
LOSE_THE_WRITE = """
const put = IDBObjectStore.prototype.put;
if (!sessionStorage.wasReloaded) IDBObjectStore.prototype.put = function (...item) {
  const request = put.apply(this, item);
  this.transaction.abort();
  sessionStorage.wasReloaded = true;
  location.reload();
  return request;
};
addEventListener("beforeunload", event => event.stopImmediatePropagation());
"""


def reload_during_the_save(browser, address):
    print("Reloading while a watch is being saved", flush=True)
    tab = at_last_camp(browser, address, 1, LOSE_THE_WRITE)
    tab.click("I can't find it")
    tab.wait_until("performance.getEntriesByType('navigation')[0].type == 'reload'")
    tab.wait_for("See the result")
    expect_watches(tab, 1)
    expect_watches(at_last_camp(browser, address, 2), 1)


REFUSALS = {
    "refuses": "IDBFactory.prototype.open = () => { throw new DOMException('', 'SecurityError') }",
    "never answers": "IDBFactory.prototype.open = () => new EventTarget()",
}


def plays_without_a_database(browser, address):
    for seed, (way, script) in enumerate(REFUSALS.items()):
        print(f"Keeping watch while the database {way}", flush=True)
        tab = at_last_camp(browser, address, seed, script)
        tab.wait_for("The watch book can't be read")
        give_up(tab, then="See the result")
        tab.wait_for("No result")
        tab.click("Keep another watch")
        tab.wait_for("Escapes: 0 of 3")
        tab.wait_for("I can't find it")
        assert "went wrong" not in tab.text(), tab.text()
        tab.close()


run_checks([tabs_finish_at_once, reload_during_the_save, plays_without_a_database])
