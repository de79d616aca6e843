"""Reads the colors that Chromium has painted."""
import json

# The browser unpacks a screenshot far sooner than Python would.
COLORS = """async (png, boxes) => {
  const picture = await createImageBitmap(new Blob([Uint8Array.from(atob(png), it => it.charCodeAt(0))]))
  const pen = new OffscreenCanvas(picture.width, picture.height).getContext('2d', {willReadFrequently: true})
  pen.drawImage(picture, 0, 0)
  return boxes.map(box => [...new Set(new Uint32Array(pen.getImageData(...box).data.buffer))])
}"""


def show_whole_page(tab, width):
    tab.resize(width, 800)
    tab.resize(width, max(800, tab.evaluate("document.documentElement.scrollHeight")))


def colors(tab, boxes):
    """Each box's colors, as red, green and blue from 0 to 255. A box is a left, top, width and height."""
    png = tab.call("Page.captureScreenshot")["data"]
    reply = tab.call("Runtime.evaluate", expression=f"({COLORS})({png!r}, {json.dumps(boxes)})",
                     awaitPromise=True, returnByValue=True)
    return [[tuple(pixel.to_bytes(4, "little")[:3]) for pixel in box] for box in reply["result"]["value"]]


def lights(tab, boxes):
    """The luminance of each color in each box."""
    return [[luminance(color) for color in box] for box in colors(tab, boxes)]


def luminance(color):
    parts = [part / 255 for part in color]
    linear = [it / 12.92 if it <= 0.04045 else ((it + 0.055) / 1.055) ** 2.4 for it in parts]
    return 0.2126 * linear[0] + 0.7152 * linear[1] + 0.0722 * linear[2]


def contrast(some_lights):
    """WCAG's ratio of the lightest to the darkest."""
    return (max(some_lights) + 0.05) / (min(some_lights) + 0.05)
