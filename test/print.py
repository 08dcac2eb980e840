#!/usr/bin/env python3
"""Prints the built program's papers in Chromium, and measures what's on each page."""
import html
import json
import os
import re
import shutil
import subprocess
import sys
from itertools import combinations, pairwise
from pathlib import Path

CHROMIUM = shutil.which("chromium") or shutil.which("google-chrome")
if not CHROMIUM:
    Path(os.environ["SKIP_FILE"]).write_text("there's no Chromium to print with")
    sys.exit()

# This is added to a copy of the file. It finds each box on each page, in millimeters, and how much
# ink one figure of each shape and shading takes.
MEASURE = """<script>
const boxes = (page, selector) => [...page.querySelectorAll(selector)].map(part => {
  const origin = page.getBoundingClientRect(), box = part.getBoundingClientRect();
  const edges = [box.left - origin.x, box.top - origin.y, box.right - origin.x, box.bottom - origin.y];
  return [...edges.map(pixels => pixels * 25.4 / 96), part.textContent];
});
const gap = "[stroke-dasharray]";  // This is the empty panel, which holds the text after it.
const pages = [...document.querySelectorAll(".page")].map(page =>
  ({ panels: boxes(page, `.panel, ${gap}`), others: boxes(page, `line, text:not(${gap} + *)`) }));

const images = {};
for (const figures of document.querySelectorAll(".panel > g")) {
  const figure = figures.firstChild, fill = figures.getAttribute("fill");
  const shading = figure.querySelector("use")?.getAttribute("href").slice(1) ?? fill;
  images[`${figure.firstChild.points?.length ?? 0} ${shading}`] ??= Object.assign(new Image(), {
    src: "data:image/svg+xml," + encodeURIComponent(
      `<svg xmlns="http://www.w3.org/2000/svg" width="200" height="200" viewBox="-25 -25 50 50">
      ${document.querySelector("defs").outerHTML}
      <g fill="${fill}" stroke="black" stroke-width="1.6">${figure.innerHTML}</g></svg>`),
  });
}

onload = () => {
  const ink = {};
  for (const [name, image] of Object.entries(images)) {
    const canvas = new OffscreenCanvas(200, 200).getContext("2d");
    canvas.fillStyle = "white";
    canvas.fillRect(0, 0, 200, 200);
    canvas.drawImage(image, 0, 0);
    ink[name] = canvas.getImageData(0, 0, 200, 200).data.reduce((sum, light) => sum + 255 - light, 0);
  }
  document.body.textContent = JSON.stringify({ pages, ink });
};
</script>"""


def browse(source, option):
    copy = Path("copy.html").absolute()
    copy.write_text(source)
    flags = ["--headless", "--no-sandbox", "--disable-gpu", "--disable-background-networking"]
    command = [CHROMIUM, *flags, "--user-data-dir=profile", "--window-size=1000,1200", option, copy.as_uri()]
    return subprocess.run(command, check=True, capture_output=True, text=True, timeout=120).stdout


def check_printing(source, total):
    browse(source, "--print-to-pdf=printed.pdf")
    pdf = Path("printed.pdf").read_bytes()
    os.remove("printed.pdf")
    sizes = re.findall(rb"/MediaBox \[0 0 ([\d.]+) ([\d.]+)\]", pdf)
    millimeters = [[round(float(points) * 25.4 / 72) for points in size] for size in sizes]
    assert millimeters == [[210, 297]] * total, millimeters
    assert b"/Subtype /Image" not in pdf, "something is printed as a bitmap"


def check_layout(source, total):
    """Returns the ink that the file's figures take."""
    dump = browse(source.replace("</body>", MEASURE + "</body>"), "--dump-dom")
    measured = json.loads(html.unescape(re.search(r"<body>(.*)</body>", dump, re.S)[1]))
    assert len(measured["pages"]) == total
    for number, page in enumerate(measured["pages"], 1):
        boxes = page["panels"] + page["others"]
        for left, top, right, bottom, words in boxes:
            assert 10 <= left and right <= 200 and 10 <= top and bottom <= 287, (number, words)
        for a, b in combinations(boxes, 2):
            assert a[2] <= b[0] or b[2] <= a[0] or a[3] <= b[1] or b[3] <= a[1], (number, a, b)

    widths = [box[2] - box[0] for page in measured["pages"] for box in page["panels"]]
    assert min(widths) >= 25 and max(widths) - min(widths) < 0.01
    return measured["ink"]


ink = {}
for mix in ["0,0,1", "10,10,40"]:
    command = [os.environ["PROGRAM"], "out", "--paper", mix, "--seed", "9223372036854775807"]
    for line in subprocess.run(command, check=True, capture_output=True, text=True).stdout.splitlines():
        source, total = Path("out", line.split(":")[0]).read_text(), int(line.split()[-2])
        ink |= check_layout(source, total)
        check_printing(source, total)

        # A browser or its user may insist on margins.
        assert "size: A4; margin: 0" in source
        check_printing(source.replace("size: A4; margin: 0", "size: A4; margin: 20mm 6mm"), total)

# In every shape, each shading has more ink than the last, by at least 8% of the way from white to black.
for corners in [0, 3, 4, 5, 6, 10, 12]:
    amounts = [ink[f"{corners} {shading}"] for shading in ["white", "dotted", "striped", "cross-hatched", "black"]]
    steps = [(darker - lighter) / (amounts[-1] - amounts[0]) for lighter, darker in pairwise(amounts)]
    assert min(steps) >= 0.08, (corners, steps)
