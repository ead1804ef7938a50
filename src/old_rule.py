"""The Python side of old_rule.stet."""
from old_sight import can_see, rough_line
from stet import OldPair, Square


def judge(rows: list[str], first: Square, seconds: list[Square]) -> list[OldPair]:
    # The old function may alter its map, so each question gets a copy.
    def sees(viewer, target):
        return can_see(list(rows), viewer, target)

    here = (first.x, first.y)
    others = [(second.x, second.y) for second in seconds]
    return [OldPair(sees(here, there), sees(there, here)) for there in others]


def steps(viewer: Square, target: Square) -> list[Square]:
    return [Square(x, y) for x, y in rough_line((viewer.x, viewer.y), (target.x, target.y))]
