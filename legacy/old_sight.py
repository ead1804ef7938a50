"""The rulebook's first sight rule, kept with its faults so that its rulings can be checked.

A map is a list of strings in which "#" is a wall. A square is (x, y), counted from the top left.
"""


def rough_line(start, end):
    """Returns the squares from start to end, both included, by Bresenham's method."""
    x, y = start
    end_x, end_y = end
    width, height = abs(end_x - x), abs(end_y - y)
    step_x = 1 if end_x > x else -1
    step_y = 1 if end_y > y else -1
    error = width - height

    squares = [(x, y)]
    while (x, y) != (end_x, end_y):
        doubled = 2 * error
        if doubled > -height:
            error -= height
            x += step_x
        if doubled < width:
            error += width
            y += step_y
        squares.append((x, y))
    return squares


def can_see(rows, viewer, target):
    """A piece sees another if the rough line to it doesn't step on a wall."""
    return all(rows[y][x] != "#" for x, y in rough_line(viewer, target))
