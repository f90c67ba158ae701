"""Prints a small scene that was made on Windows: python3 make_scene.py > shot.scene"""
import struct
import sys


def chunk(tag, *parts):
    body = b"".join(parts)
    return tag + struct.pack("<Q", len(body)) + body


def strings(*items):
    return chunk(b"STRS", *(struct.pack("<I", len(item)) + item for item in items))


lighting = rb"""
light "sky" "P:\\show\\textures\\dusk.hdr"  # was "P:\\show\\textures\\noon.hdr"
volume "fire" "P:/show/cache/fire.%04d.vdb"
volume "smoke" "P:/show/cache/smoke.####.vdb"
"""
skin = strings(b"skin", rb"P:\show\tex\skin.<UDIM>.tx", b"decal", rb"C:\Users\ana\Desktop\logo.png")
mesh = chunk(b"GEOM", struct.pack("<3f", 0, 1, 0), strings(rb"P:\show\tex\only_vertices.tx"))
hero = chunk(b"GRUP", chunk(b"GRUP", skin), mesh)
sys.stdout.buffer.write(chunk(b"SCN1", chunk(b"TEXT", lighting), hero))
