"""Reads the text of a PDF that Chromium has printed. It's no use for other PDFs."""
import re
import zlib


def page_texts(pdf):
    """Each page's text, in the order that it's drawn, without any spaces."""
    objects = dict(re.findall(rb"(\d+) 0 obj\n(.*?)\nendobj", pdf, re.S))

    def stream(owner, key):
        body = objects[re.search(key + rb" (\d+) 0 R", owner)[1]]
        return zlib.decompressobj().decompress(body.split(b"stream\n", 1)[1]).decode("latin-1")

    texts = []
    for page in objects.values():
        if page.startswith(b"<</Type /Page\n"):
            fonts = {name.decode(): letters_of(stream(objects[number], b"/ToUnicode"))
                     for name, number in re.findall(rb"/(F\d+) (\d+) 0 R", page)}
            texts.append(text_of(stream(page, b"/Contents"), fonts))
    return texts


def letters_of(table):
    """What each of a font's glyphs stands for."""
    letters = {}
    for line in table.split("endcodespacerange")[1].splitlines():
        codes = re.findall(r"<(\w+)>", line)
        if len(codes) == 2:
            letters[int(codes[0], 16)] = bytes.fromhex(codes[1]).decode("utf-16-be")
        elif len(codes) == 3:
            first, last, letter = (int(code, 16) for code in codes)
            letters.update({first + at: chr(letter + at) for at in range(last - first + 1)})
    return letters


def text_of(drawing, fonts):
    text = ""
    for font, glyphs in re.findall(r"/(F\d+) [\d.]+ Tf|<(\w+)> Tj", drawing):
        if font:
            letters = fonts[font]
        text += "".join(letters[int(glyph, 16)] for glyph in re.findall(r"\w{2,4}", glyphs))
    return text.replace(" ", "")
