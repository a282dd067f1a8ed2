"""Opens a saved game and plays it, for the scripts in this folder."""
import json

from driver import Tab


def verdict(size=60, fault="length", accused=None):
    """A saved verdict on an ox, whose index is 0. With nobody accused, the player gave up."""
    return {"lie": {"fault": fault, "amount": size}, "kind": "ox", "liar": 0, "accused": accused}


def journey(verdicts):
    """The save of the journey with seed 1."""
    return {"journey": {"seed": 1, "verdicts": verdicts}}


def after_catches(count):
    return journey([verdict(accused=0)] * count)


def watch_on_length(seed, verdicts):
    """The save of a tab that's in a watch."""
    watch = {"fault": "length", "seed": seed, "start": 0, "verdicts": verdicts}
    return {"watches": {"watches": [["length", watch]], "chosen": "length"}}


def resume(browser, address, save, first_script=""):
    """Opens a save in a window of 1440 by 900. A reload keeps whatever has been saved since."""
    stores = "".join(f"sessionStorage.{key} ??= `{json.dumps(value)}`;" for key, value in save.items())
    tab = Tab(browser, address, stores + first_script)
    tab.resize(1440, 900)
    tab.wait_until("document.querySelector('canvas') != null")
    return tab


def settle(tab):
    """Waits for the camp to be drawn, and skips to the end of any glide."""
    two_frames = "new Promise(done => requestAnimationFrame(() => requestAnimationFrame(done)))"
    tab.run(two_frames)
    tab.wait_until("document.querySelector('canvas') != null")
    tab.run(two_frames)
    tab.run("document.getAnimations().forEach(it => it.finish())")


def press(tab, keys):
    for key in keys.split():
        for kind in ["keyDown", "keyUp"]:
            tab.call("Input.dispatchKeyEvent", type=kind, key=key)
        settle(tab)


def give_up(tab, then):
    """Gives up the camp, and then clicks the button with this label."""
    tab.click("I can't find it")
    tab.click(then)


def marker(number):
    return f".marker:nth-of-type({number})"
