"""Plays a journey and reads what reaches the screen, for the scripts in this folder."""
import json

from driver import Tab

HELPERS = """
window.named = label => [...document.querySelectorAll("button")].find(it => it.innerText == label);
window.textBox = element => {
  const range = document.createRange();
  range.selectNode(document.createTreeWalker(element, NodeFilter.SHOW_TEXT).nextNode());
  return range.getBoundingClientRect().toJSON();
};
window.decode = async png => {
  const image = await createImageBitmap(new Blob([Uint8Array.from(atob(png), c => c.charCodeAt())]));
  const pen = new OffscreenCanvas(image.width, image.height).getContext("2d");
  pen.drawImage(image, 0, 0);
  return pen.getImageData(0, 0, image.width, image.height).data;
};
"""


def resume(browser, address, catches):
    """Opens the journey with seed 1, in a window of 1440 by 900."""
    verdict = {"lie": {"fault": "length", "amount": 60}, "kind": "ox", "liar": 0, "accused": 0}
    journey = json.dumps({"seed": 1, "verdicts": [verdict] * catches})
    tab = Tab(browser, address, HELPERS + f"sessionStorage.journey = `{journey}`")
    resize(tab, 1440, 900)
    tab.wait_until("document.querySelector('canvas') != null")
    return tab


def pixels(tab, box, scale=1):
    """The red, green and blue of each pixel in a part of the window, once it's at rest."""
    tab.run("document.getAnimations().forEach(it => it.finish())")
    clip = {name: box[name] for name in ["x", "y", "width", "height"]}
    png = tab.call("Page.captureScreenshot", clip={**clip, "scale": scale})["data"]
    data = tab.run(f"decode('{png}').then(it => [...it])")
    return list(zip(data[0::4], data[1::4], data[2::4]))


def luminance(color):
    linear = [c / 3294.6 if c <= 10 else ((c / 255 + 0.055) / 1.055) ** 2.4 for c in color]
    return 0.2126 * linear[0] + 0.7152 * linear[1] + 0.0722 * linear[2]


def contrast(tab, button):
    """Most of a text's box is its background, and the text is what differs most from that."""
    levels = sorted(luminance(it) + 0.05 for it in pixels(tab, tab.run(f"textBox({button})"), 2))
    background = levels[len(levels) // 2]
    return max(levels[-1] / background, background / levels[0])


def box_of(tab, selector):
    return tab.run(f"document.querySelector('{selector}').getBoundingClientRect().toJSON()")


def resize(tab, width, height):
    tab.call("Emulation.setDeviceMetricsOverride", width=width, height=height, deviceScaleFactor=1, mobile=False)


def settle(tab):
    """Waits for the camp to be drawn, and skips to the end of any glide."""
    two_frames = "new Promise(done => requestAnimationFrame(() => requestAnimationFrame(done)))"
    tab.run(two_frames)
    tab.wait_until("document.querySelector('canvas') != null")
    tab.run(two_frames)
    tab.run("document.getAnimations().forEach(it => it.finish())")


def press(tab, keys):
    for key in keys.split():
        for kind in ["keyDown", "keyUp"]:
            tab.call("Input.dispatchKeyEvent", type=kind, key=key)
        settle(tab)


def marker(number):
    return f".marker:nth-of-type({number})"
