#!/usr/bin/env -S python3 -B
"""Rules 37 and 38: the page can be read in any theme. This goes by the pixels that are drawn."""
from collections import Counter

from chromium import Browser, Tab, expect

RED, TEAL, TWINE = 0xD9483B, 0x1F9A94, 0xDDCAA5


def pictures(tab, selector):
    """Each match's box, as rows of colors."""
    tab.wait_for("stillness", lambda: tab.ask("document.getAnimations().length == 0"))
    shot = tab.call("Page.captureScreenshot")["data"]
    return tab.ask(f"""(async () => {{
      const bytes = Uint8Array.from(atob({shot!r}), it => it.charCodeAt(0))
      const picture = await createImageBitmap(new Blob([bytes]))
      const pen = new OffscreenCanvas(picture.width, picture.height).getContext("2d")
      pen.drawImage(picture, 0, 0)
      return [...document.querySelectorAll({selector!r})].map(element => {{
        const {{ x, y, width, height }} = element.getBoundingClientRect()
        const box = pen.getImageData(...[x, y, width, height].map(it => it * devicePixelRatio))
        const colors = new DataView(box.data.buffer)
        return Array.from({{ length: box.height }}, (_, row) => Array.from({{ length: box.width }},
          (_, column) => colors.getUint32(4 * (row * box.width + column)) >>> 8))
      }})
    }})()""")


def main_color(picture):
    return Counter(color for row in picture for color in row).most_common(1)[0][0]


def stands_out(one, other):
    return any(abs((one >> shift & 255) - (other >> shift & 255)) > 96 for shift in [0, 8, 16])


def shape(star):
    """A solid star is drawn in its middle, and a hollow one only around it."""
    ground = main_color(star)
    if not any(stands_out(color, ground) for color in star[len(star) // 2]):
        return "?"
    return "*" if stands_out(star[len(star) // 2][len(star[0]) // 2], ground) else "o"


def stars(tab, place):
    return "".join(shape(it) for it in pictures(tab, f"{place} .stars > *"))


def wools(tab, selector):
    return [main_color(it) for it in pictures(tab, selector)]


with Browser() as browser:
    tab = Tab(browser, pixel_ratio=3)
    tab.set_media({"forced-colors": "active", "prefers-reduced-motion": "reduce"})
    tab.steal("pullover, red hem", "pullover, red ribs", "sweater, chest", "pullover, red yoke")
    expect(tab.figures(), "78 69 4 3", "the win")
    expect(stars(tab, ".ending"), "**o", "the card's stars")
    expect(stars(tab, ".yards"), "**o" + "ooo" * 8, "the yards' stars")
    expect(wools(tab, ".bar > *"), [TWINE, RED, RED, TEAL, RED], "the bar")
    expect(wools(tab, ".loot .swatch"), [RED, RED, TEAL, RED], "the stolen swatches")
    tab.click(".basket")
    tab.wait_for("Light load No. 8", lambda: tab.figures() == "38 70 0 4")
    expect(stars(tab, ".loads"), "ooo" * 3, "the loads' stars")
