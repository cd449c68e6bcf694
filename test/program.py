"""Runs the built program, and has the lists of errands that the scripts share."""

import os
import subprocess
import xml.etree.ElementTree as ElementTree

FIVE = ["go to the post office", "call the dentist", "bank", "buy milk", "dry cleaning"]
EVERYDAY = ["go to the post office", "call the dentist", "bank", "return library books", "buy milk",
            "bottle bank", "dry cleaning", "vet", "pay the gas bill", "haircut", "mow the lawn"]
LONG = ["return library books", "W" * 20, "mmmmmm mmmmmm mmmmmm", "郵便局" * 7]
AWKWARD = ["<svg onload='x'> & \"co\"", "bank", "bank", "Doormat", "open air", "W" * 500, "郵便局",
           "a\x01b\ufffe", "e" + "\u0301" * 40, "مكتب البريد", "x\u200d", "👨‍👩‍👧‍👦" * 30, "]]>"]


def run(errands, options):
    """Returns the bytes that it prints."""
    return subprocess.run([os.environ["PROGRAM"], *options], input="\n".join(errands).encode(),
                          stdout=subprocess.PIPE, check=True).stdout


def draw(errands, options):
    """Returns the root of the map's SVG."""
    return ElementTree.fromstring(run(errands, options))
