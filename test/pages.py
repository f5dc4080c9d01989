#!/usr/bin/env python3
# Exports the example font with the built program, $PROGRAM, and reads its pages with the real zlib.
# Each glyph has to have the pixels that `build` gives it.
import json
import os
import struct
import subprocess
import zlib

program = os.environ["PROGRAM"]
font = os.path.join(os.path.dirname(__file__), "..", "example", "font")
cells = {b"\xff\xff\xff\xff": "#", b"\0\0\0\0": "."}


def read_scanlines(path, size):
    data = open(path, "rb").read()
    assert data[:8] == b"\x89PNG\r\n\x1a\n"
    chunks, at = {}, 8
    while at < len(data):
        end = at + 8 + int.from_bytes(data[at : at + 4], "big")
        assert data[end : end + 4] == struct.pack(">I", zlib.crc32(data[at + 4 : end]))
        chunks[data[at + 4 : at + 8]] = data[at + 8 : end]
        at = end + 4

    assert chunks[b"IHDR"] == struct.pack(">IIBBBBB", size, size, 8, 6, 0, 0, 0)
    pixels, stride = zlib.decompress(chunks[b"IDAT"]), 1 + 4 * size
    assert len(pixels) == size * stride and not any(pixels[::stride])
    return [pixels[start + 1 : start + stride] for start in range(0, len(pixels), stride)]


glyphs = json.loads(subprocess.check_output([program, "build", font]))["glyphs"]
for size in [19, 128, 4096]:
    subprocess.check_call([program, "export", font, "-o", "game", "--size", str(size)])
    pages, drawn = [], {}
    for tag, *words in map(str.split, open("game/font.fnt")):
        fields = dict(word.split("=") for word in words)
        if tag == "page":
            pages.append(read_scanlines("game/" + fields["file"].strip('"'), size))
        elif tag == "char":
            n = {name: int(value) for name, value in fields.items()}
            lines = pages[n["page"]][n["y"] : n["y"] + n["height"]]
            columns = range(n["x"], n["x"] + n["width"])
            drawn[n["id"]] = [
                "".join(cells[line[4 * x : 4 * x + 4]] for x in columns) for line in lines
            ]

    assert drawn == {glyph["code"]: glyph["rows"] for glyph in glyphs}
