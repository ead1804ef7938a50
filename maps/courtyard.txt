........
..#...#.
.#....#.
....#...
...#....
.#....#.
