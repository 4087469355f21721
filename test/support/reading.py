"""Reads text as it's drawn: from left to right, and line by line. Spaces and unseen marks are left out."""
import json
import re

TOOLS = r"""{
  window.drawn = element => {
    const letters = [], range = document.createRange()
    for (const node of [...element.childNodes].filter(it => it.nodeType === Node.TEXT_NODE)) {
      for (const found of node.data.matchAll(/[^\s\p{Cc}\p{Cf}]/gu)) {
        range.setStart(node, found.index)
        range.setEnd(node, found.index + found[0].length)
        const box = [...range.getClientRects()].findLast(it => it.width > 0)
        if (box) letters.push({ letter: found[0], x: box.x + box.width / 2, y: box.y + box.height / 2, height: box.height })
      }
    }
    letters.sort((a, b) => Math.abs(a.y - b.y) > a.height / 2 ? a.y - b.y : a.x - b.x)
    return letters.map(it => it.letter).join('')
  }

  // A canvas and a select's options don't give their letters' places, so this lays out the same text.
  window.drawnAlone = (text, dir = 'ltr') => {
    const line = document.body.appendChild(Object.assign(document.createElement('div'), { dir, textContent: text }))
    line.style = 'position: fixed; white-space: nowrap'
    const letters = drawn(line)
    line.remove()
    return letters
  }
}"""


def read(page, selector):
    """The text of each of these elements, apart from that of the elements inside it."""
    page.run(TOOLS)
    return page.run(f"""[...document.querySelectorAll({json.dumps(selector)})]
      .map(it => it.localName === 'option' ? drawnAlone(it.text) : drawn(it)).filter(Boolean)""")


def read_alone(page, text, direction="ltr"):
    page.run(TOOLS)
    return page.run(f"drawnAlone({json.dumps(text)}, {json.dumps(direction)})")


def read_poster(page):
    return "".join(read_alone(page, line["text"]) for line in page.saved_poster())


def unspaced(text):
    return re.sub(r"\s", "", text)
