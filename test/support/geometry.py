"""A spot is a complex number, in millimeters, and a polygon is a list of its corners."""
import cmath
import collections
import math

DEGREES = range(0, 360, 3)

# Areas are counted in dots of this size, which may be off by SLACK square millimeters.
DOT_WIDTH, DOT_HEIGHT = 0.005, 0.02
SLACK = 0.25


def polar(radius, degrees):
    return cmath.rect(radius, math.radians(degrees))


def cross(a, b):
    return (a.conjugate() * b).imag


def distance(spot, a, b):
    along = ((spot - a) / (b - a)).real if a != b else 0
    return abs(spot - a - (b - a) * min(max(along, 0), 1))


def along(a, b):
    return [a + (b - a) * (step + 0.5) / 12 for step in range(12)]


def height(edge, x):
    a, b = edge
    return a.imag + (b - a).imag * (x - a.real) / (b - a).real


def edges(polygon):
    return [(a, b) for a, b in zip(polygon, polygon[1:] + polygon[:1]) if a != b]


def contains(polygon, spot):
    spanning = [(a, b) for a, b in edges(polygon) if (a.imag > spot.imag) != (b.imag > spot.imag)]
    crossings = [a + (b - a) * (spot - a).imag / (b - a).imag for a, b in spanning]
    return sum(crossing.real > spot.real for crossing in crossings) % 2 == 1


def bounds(polygon):
    xs, ys = [corner.real for corner in polygon], [corner.imag for corner in polygon]
    return min(xs), max(xs), min(ys), max(ys)


def disc(center, radius):
    return [center + polar(radius, angle) for angle in DEGREES]


def middle(polygon):
    return sum(polygon) / len(polygon)


def depth(polygon, spot):
    """Returns how far inside the polygon a spot is, which is negative if it's outside."""
    nearest = min(distance(spot, a, b) for a, b in edges(polygon))
    return nearest if contains(polygon, spot) else -nearest


def gap(shapes, spots):
    return min(-depth(shape, spot) for shape in shapes for spot in spots)


def length_inside(shape, p, q):
    for a, b in edges(shape):
        start, end = cross(b - a, p - a), cross(b - a, q - a)
        if max(start, end) < 0:
            return 0
        if min(start, end) < 0:
            cut = p + (q - p) * start / (start - end)
            p, q = (cut, q) if start < 0 else (p, cut)
    return abs(q - p)


def shared_area(shape, window):
    """Both are convex, and run clockwise."""
    for a, b in edges(window):
        kept = []
        for p, q in edges(shape):
            start, end = cross(b - a, p - a), cross(b - a, q - a)
            if start >= 0:
                kept.append(p)
            if (start < 0) != (end < 0):
                kept.append(p + (q - p) * start / (start - end))
        shape = kept
    return sum(cross(p, q) for p, q in edges(shape)) / 2


def overlap(shapes, others):
    return sum(shared_area(shape, other) for shape in shapes for other in others)


def dots(pieces, center):
    """Returns the dots that convex pieces cover in a 24 mm square, as a number's bits for each row."""
    rows = collections.defaultdict(int)
    for piece in pieces:
        crossings = collections.defaultdict(list)
        for a, b in edges([corner - center + 12 + 12j for corner in piece]):
            top, bottom = max(min(a.imag, b.imag), 0), min(max(a.imag, b.imag), 24)
            for row in range(math.ceil(top / DOT_HEIGHT), math.ceil(bottom / DOT_HEIGHT)):
                x = (a + (b - a) * (row * DOT_HEIGHT - a.imag) / (b - a).imag).real
                crossings[row].append(round(min(max(x, 0), 24) / DOT_WIDTH))
        for row, columns in crossings.items():
            rows[row] |= (1 << max(columns)) - (1 << min(columns))
    return rows


def area(rows):
    return sum(row.bit_count() for row in rows) * DOT_WIDTH * DOT_HEIGHT
