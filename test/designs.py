"""Stocks the workshop and writes designs, for the scripts here and in slow/."""
from served import call

GLAZES = {"white": "#f4efe1", "cobalt": "#1f4e9c", "green": "#1d6b4f", "honey": "#d99a2b"}


def add_glazes(colors=GLAZES):
    for name, color in colors.items():
        call("POST", "/glazes", {"name": name, "color": color}, 201)


def numbered_glazes(count, step=1):
    """Returns glaze-0 and on, each of whose color codes is `step` more than the last one's."""
    return {f"glaze-{i}": f"#{i * step:06x}" for i in range(count)}


def add_shape(name, outline):
    call("POST", "/shapes", {"name": name, "outline": outline}, 201)


def add_square(side, name=None):
    """Unless it's given a name, that has its side, as in square-10."""
    add_shape(name or f"square-{side}", [[0, 0], [side, 0], [side, side], [0, side]])


def design(repeat, placements, sizes, schemes, contrast=()):
    """Names the sizes s0 and on, and the schemes c0 and on. A scheme maps groups to glazes."""
    return {
        "title": "Plain",
        "repeat": {"width": repeat[0], "height": repeat[1]},
        "placements": placements,
        "contrast": contrast,
        "sizes": [{"name": f"s{i}", **each} for i, each in enumerate(sizes)],
        "schemes": [{"name": f"c{i}", "glazes": glazes} for i, glazes in enumerate(schemes)],
    }


def size(width, height, **figures):
    return {"width": width, "height": height, **figures}


def squares(side, sizes):
    """White squares that close."""
    return design((side, side), [{"shape": f"square-{side}", "group": "a"}], sizes, [{"a": "white"}])


def save(pattern, body, status=201):
    return call("POST", f"/patterns/{pattern}/versions", body, status)


def approve(pattern, number=1):
    call("POST", f"/patterns/{pattern}/versions/{number}/approve")


def publish(pattern, body):
    approve(pattern, save(pattern, body)["number"])
