#!/usr/bin/env -S python3 -B
"""Rules 37 and 38: the page can be read in any theme. This goes by the pixels that are drawn."""
from collections import Counter

from chromium import Browser, Tab, expect

RED, TEAL, TWINE, ORANGE = 0xD9483B, 0x1F9A94, 0xDDCAA5, 0xEE8434
CREAM, BLUE, BROWN, PLUM = 0xF6EBD0, 0x4A86D0, 0x96613F, 0xA2479A


def pictures(tab, selector):
    """Each match's box, as rows of colors."""
    tab.wait_for("stillness", lambda: tab.ask("document.getAnimations().length == 0"))
    shot = tab.call("Page.captureScreenshot")["data"]
    return tab.ask(f"""(async () => {{
      const bytes = Uint8Array.from(atob({shot!r}), it => it.charCodeAt(0))
      const picture = await createImageBitmap(new Blob([bytes]))
      const pen = new OffscreenCanvas(picture.width, picture.height).getContext("2d")
      pen.drawImage(picture, 0, 0)
      return [...document.querySelectorAll({selector!r})].map(element => {{
        const {{ x, y, width, height }} = element.getBoundingClientRect()
        const box = pen.getImageData(...[x, y, width, height].map(it => it * devicePixelRatio))
        const colors = new DataView(box.data.buffer)
        return Array.from({{ length: box.height }}, (_, row) => Array.from({{ length: box.width }},
          (_, column) => colors.getUint32(4 * (row * box.width + column)) >>> 8))
      }})
    }})()""")


def main_color(picture):
    return Counter(color for row in picture for color in row).most_common(1)[0][0]


def stands_out(one, other):
    return any(abs((one >> shift & 255) - (other >> shift & 255)) > 96 for shift in [0, 8, 16])


def shape(star):
    """A solid star is drawn in its middle, and a hollow one only around it."""
    ground = main_color(star)
    if not any(stands_out(color, ground) for color in star[len(star) // 2]):
        return "?"
    return "*" if stands_out(star[len(star) // 2][len(star[0]) // 2], ground) else "o"


def stars(tab):
    """All the stars on the page, in its order, with a space after each three."""
    shapes = "".join(shape(it) for it in pictures(tab, ".stars > *"))
    return " ".join(shapes[at:at + 3] for at in range(0, len(shapes), 3))


def grounds(tab, selector):
    return [main_color(it) for it in pictures(tab, selector)]


def odd_ones(tab, selector):
    """The positions of the matches whose ground stands out from the usual one."""
    colors = grounds(tab, selector)
    usual = Counter(colors).most_common(1)[0][0]
    return [at for at, ground in enumerate(colors) if stands_out(ground, usual)]


def play(tab, is_forced):
    tab.steal("pullover, red hem", "pullover, red ribs", "sweater, chest", "pullover, red yoke")
    expect(tab.figures(), "78 69 4 3", "the win")
    yards = "**o" + " ooo" * 8
    expect(stars(tab), f"{yards} **o", "the yards' and the card's stars")
    expect(grounds(tab, ".bar > *"), [TWINE, RED, RED, TEAL, RED], "the bar")
    expect(grounds(tab, ".swatch"), [RED, RED, TEAL, RED], "the stolen swatches")
    if is_forced:
        expect(odd_ones(tab, ".yards .ball, .basket"), [0], "the chosen yard")

    tab.click(".basket")
    tab.wait_for("Light load No. 8", lambda: tab.figures() == "38 70 0 4")
    expect(stars(tab), f"{yards} ooo ooo ooo", "the yards' and the loads' stars")
    tab.steal("Orange mitten, hand")
    tab.click(".controls button", "Hint")
    tab.wait_for("the hint", lambda: tab.texts(".hinted"))
    expect(grounds(tab, ".loot .swatch, .choice .swatch"),
           [ORANGE, CREAM, BLUE, CREAM, BROWN, RED, PLUM], "the swatches")
    if is_forced:
        expect(odd_ones(tab, ".yards .ball, .basket"), [9], "the chosen yard")
        expect(odd_ones(tab, ".loads button"), [0], "the chosen load")
        expect(odd_ones(tab, ".choice"), [0], "the hinted thread")

    tab.ask("""localStorage.scores = '{"best":{"light-8":4,"full-8":8,"heavy-8":11}}'
      dispatchEvent(new StorageEvent("storage", { key: "scores", storageArea: localStorage }))""")
    tab.wait_for("the scores", lambda: tab.texts("hgroup p") == ["3 fresh yards won"])
    expect(stars(tab), "ooo " * 9 + "*** **o *oo", "the stars of three loads that are won")


for forced_colors in ["active", "none"]:
    for scheme in ["light", "dark"]:
        print(f"With forced colors {forced_colors}, in {scheme}", flush=True)
        with Browser() as browser:
            tab = Tab(browser, pixel_ratio=3)
            tab.set_media({"forced-colors": forced_colors, "prefers-color-scheme": scheme,
                           "prefers-reduced-motion": "reduce"})
            play(tab, is_forced=forced_colors == "active")
