"""Reads numbers, shapes and words from the elements of either page."""
import re

from support.geometry import polar

# The files round their numbers to 0.001 mm, and their angles to 0.001°.
ROUNDING = 0.005


def numbers(text):
    return [float(number) for number in re.findall(r"-?[\d.]+", text)]


def polygons(path):
    turn = polar(1, numbers(path.get("transform", "0"))[0])
    pieces = path.get("d").split("M")[1:]
    return [[complex(*numbers(corner)) * turn for corner in piece.split("L")] for piece in pieces]


def of_class(parent, name):
    return parent.findall(f".//*[@class='{name}']")


def words(element):
    return "".join(element.itertext()).strip()


def position(element):
    return complex(*numbers(element.get("transform"))[:2])


def scale(group):
    return numbers(group.get("transform"))[2]
