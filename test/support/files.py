"""Makes the files that the scripts give the program. A picture is a list of rows of opacity bytes."""
import json
import os
import struct
import subprocess
import zlib


def repeated(pattern, width, height):
    return [pattern * (width // len(pattern))] * height


def discs(width, height):
    """A sheet of 16 by 16 frames, each a solid disc with a translucent rim."""
    distances = [[abs(complex(x - 7.5, y - 7.5)) for x in range(16)] for y in range(16)]
    tile = [bytes(255 if distance < 5.6 else 128 if distance < 7.2 else 0 for distance in row) for row in distances]
    return [row * (width // 16) for row in tile] * (height // 16)


def write(name, contents, zeros=0):
    """The zeros at the end take no room on the disk."""
    with open(name, "wb") as file:
        file.write(contents)
        file.truncate(len(contents) + zeros)


def pipe_from(source, name):
    """Makes a named pipe that can be read once, and returns the process that copies a file into it."""
    os.mkfifo(name)
    return subprocess.Popen(["timeout", "120", "cp", source, name])


def pgm_header(width, height):
    return b"P5 %d %d 255\n" % (width, height)


def pgm(rows):
    return pgm_header(len(rows[0]), len(rows)) + b"".join(rows)


def write_pgm(name, rows):
    write(name, pgm(rows))


def write_clear_pgm(name, side):
    """Writes a square picture, which may be far larger than the disk."""
    write(name, pgm_header(side, side), zeros=side * side)


def write_forty_sheets():
    """Returns a list that names two large sheets forty times in all."""
    write_pgm("big.pgm", discs(4096, 4096))
    write_pgm("small.pgm", discs(4096, 3072))
    return ["big.pgm", *["small.pgm"] * 3] * 10


def chunk(name, body):
    return struct.pack(">I", len(body)) + name + body + struct.pack(">I", zlib.crc32(name + body))


def png(width, height, depth, color, compressed):
    header = struct.pack(">IIBBBBB", width, height, depth, color, 0, 0, 0)
    return b"\x89PNG\r\n\x1a\n" + chunk(b"IHDR", header) + chunk(b"IDAT", compressed) + chunk(b"IEND", b"")


def frame(x, y, w, h, **other_fields):
    return {"frame": dict(x=x, y=y, w=w, h=h), **other_fields}


def write_atlas(name, image, frames):
    write(name, json.dumps({"frames": frames, "meta": {"image": image}}).encode())
