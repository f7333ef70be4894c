#!/usr/bin/env python3
"""Looks inside the PNG that Save downloads, which a page test has no way to decode."""
import base64
import pathlib
import tempfile
import time

from chromium import keep_a_line, run

# How light an image is at a pixel, from about 20 for black to about 240 for bare paper.
LIGHT_AT = """window.lightAt = (image, x, y) => {
        const pen = new OffscreenCanvas(1, 1).getContext("2d")
        pen.drawImage(image, -x, -y)
        return pen.getImageData(0, 0, 1, 1).data[1]
    }"""


def has_sky_and_line(tab, image):
    """Whether an image has a storm's sky, and whether it has the line that's at (200, 450)."""
    return tab.run(f"""{LIGHT_AT};
        [lightAt({image}, 288, 63) < 232, lightAt({image}, 200, 450) < 60]""")


def open_download(tab, file):
    """Waits for a PNG to be downloaded, and gives it to the page as `saved`."""
    while not file.exists():
        time.sleep(0.1)
    tab.run(f"""const text = atob("{base64.b64encode(file.read_bytes()).decode()}")
        createImageBitmap(new Blob([Uint8Array.from(text, char => char.charCodeAt(0))]))
            .then(image => {{ window.saved = image }})""")


def save_in_a_storm_downloads_the_storm_and_leaves_the_painting_kept(tab):
    keep_a_line(tab, 200)
    with tempfile.TemporaryDirectory() as folder:
        tab.call("Browser.setDownloadBehavior", behavior="allow", downloadPath=folder)
        tab.click("Watch a storm")
        time.sleep(5)
        tab.click("Save")
        assert "only for watching" in tab.run("document.body.innerText")

        # The storm goes on to its next part.
        tab.run("window.part = document.querySelector('.caption span').textContent")
        tab.wait_until("(document.querySelector('.caption span')?.textContent ?? part) != part")
        open_download(tab, pathlib.Path(folder, "ink-painting.png"))

    assert has_sky_and_line(tab, "saved") == [True, False]
    tab.reload()
    tab.settle()
    assert has_sky_and_line(tab, "paper") == [False, True]


run(save_in_a_storm_downloads_the_storm_and_leaves_the_painting_kept)
