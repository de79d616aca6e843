"""Reads the colors that Chromium has painted. The scripts beside this one import it."""
import json

# The browser unpacks a screenshot far sooner than Python would.
COLORS = """async (png, boxes) => {
  const picture = await createImageBitmap(new Blob([Uint8Array.from(atob(png), it => it.charCodeAt(0))]))
  const pen = new OffscreenCanvas(picture.width, picture.height).getContext('2d', {willReadFrequently: true})
  pen.drawImage(picture, 0, 0)
  return boxes.map(box => [...new Set(new Uint32Array(pen.getImageData(...box).data.buffer))])
}"""


def show_whole_page(tab, width):
    tab.resize(width, 800)
    tab.resize(width, max(800, tab.evaluate("document.documentElement.scrollHeight")))


def lights(tab, boxes):
    """The luminance of each color in each box, which is a left, a top, a width and a height."""
    png = tab.call("Page.captureScreenshot")["data"]
    reply = tab.call("Runtime.evaluate", expression=f"({COLORS})({png!r}, {json.dumps(boxes)})",
                     awaitPromise=True, returnByValue=True)
    return [[luminance(color) for color in colors] for colors in reply["result"]["value"]]


def luminance(color):
    parts = [(color >> shift & 255) / 255 for shift in (0, 8, 16)]
    linear = [it / 12.92 if it <= 0.04045 else ((it + 0.055) / 1.055) ** 2.4 for it in parts]
    return 0.2126 * linear[0] + 0.7152 * linear[1] + 0.0722 * linear[2]


def contrast(some_lights):
    """WCAG's ratio of the lightest to the darkest."""
    return (max(some_lights) + 0.05) / (min(some_lights) + 0.05)
