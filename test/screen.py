"""Reads what reaches the screen, for the scripts in this folder."""

# A function that gives the red, green, blue and alpha of each pixel in a screenshot.
DECODE = """async png => {
  const image = await createImageBitmap(new Blob([Uint8Array.from(atob(png), c => c.charCodeAt())]));
  const pen = new OffscreenCanvas(image.width, image.height).getContext("2d");
  pen.drawImage(image, 0, 0);
  return pen.getImageData(0, 0, image.width, image.height).data;
}"""

TEXT_BOX = """element => {
  const range = document.createRange();
  range.selectNode(document.createTreeWalker(element, NodeFilter.SHOW_TEXT).nextNode());
  return range.getBoundingClientRect().toJSON();
}"""


def box_of(tab, selector):
    return tab.run(f"document.querySelector('{selector}').getBoundingClientRect().toJSON()")


def text_box(tab, element):
    """The box of the first text in an element, which is given as a script."""
    return tab.run(f"({TEXT_BOX})({element})")


def pixels(tab, box, scale=1):
    """The red, green and blue of each pixel in a part of the window, once it's at rest."""
    tab.run("document.getAnimations().forEach(it => it.finish())")
    clip = {name: box[name] for name in ["x", "y", "width", "height"]}
    png = tab.call("Page.captureScreenshot", clip={**clip, "scale": scale})["data"]
    data = tab.run(f"({DECODE})('{png}').then(it => [...it])")
    return list(zip(data[0::4], data[1::4], data[2::4]))


def luminance(color):
    linear = [c / 3294.6 if c <= 10 else ((c / 255 + 0.055) / 1.055) ** 2.4 for c in color]
    return 0.2126 * linear[0] + 0.7152 * linear[1] + 0.0722 * linear[2]


def contrast(tab, element):
    """Most of a text's box is its background, and the text is what differs most from that."""
    levels = sorted(luminance(it) + 0.05 for it in pixels(tab, text_box(tab, element), 2))
    background = levels[len(levels) // 2]
    return max(levels[-1] / background, background / levels[0])
