// Players pass these numbers on, so if a line stops matching, mend the program and not the line.
// Each has a park's rows, the sulker's par, the friends' par and the park's number.
// 0, 1, 11, 14, 15 and 17 reject one park first, 20 and 21 reject two, and 23 rejects four.
..#~#.#/AB.:.../...S#../.#...../..#.#.. 15 15 0
.A~:.../...S..#/#..#.../.B..#../#.#..#. 15 15 1
.A.#:~./#.#.S../.B..#../..#..#./#...... 18 18 2
..#..#./....#../#~#...#/.:.#.../.S..AB. 15 15 3
.A~:.#./B.#S.../.#..#../#....../....#.# 18 18 4
......./.#~#..#/A.:S.../B.#.#.#/.#..... 16 16 5
#~:#..#/.#S..../A....../.B...#./#...#.. 14 13 6
#~:..../.#S..../A.....#/B..#.../.#..#.# 15 15 7
.AB~#../#..:S../.#.#.#./......./#....#. 15 15 8
#..~..#/...:#A./...S..#/...#.B./#....#. 15 16 9
.#.#.../..~:.#./#..S#.A/......B/..#..#. 16 15 10
.#:~#.#/..S..A./#....B#/......./..#...# 13 13 11
.A~.#.#/B.:#.../..S..#./......#/.#..#.. 13 13 12
...#.#./.#~:.../A.#S.../.#...../#.B..#. 17 17 13
.A~:.../B..S.#./.#....#/#..#.#./..#.... 12 12 14
.A~:#../B.#S..#/.#..#../......./#..#... 16 16 15
#~:#.../..S..../A....#./B..#.../.#..#.# 15 16 16
#.~:.#./...S#.A/..#...B/#....../..#...# 15 15 17
...~:../..#.S#./.#....A/..#.#B./...#..# 24 24 18
...#.A./...~#.#/#..:S../..#...#/.#...B. 16 16 19
......#/....~#./..#S:.A/.#..#B./..#...# 17 17 20
#.A~#.#/.#.:.../B..S.#./.#...../#...... 15 15 21
..#.#.#/#~:..../.#S..#./A....../.B....# 15 14 22
#.~:#../.#.S..#/AB..#../......./.#...#. 13 13 23
// No chase below park 10,000 is shorter than this one's 21 turns.
.#.~A../.B.:.#./#..S..#/.....#./.#.#... 11 11 111
// 16145 keeps a chase of exactly 20 turns, and 38768 rejects one of 19.
..~A.#./.#:.#../#.S...#/.....#./.B.#... 10 10 16145
.A.#..#/B~#..#./.:S.#../#..#.../....... 20 20 38768
// The last random park, and numbers that need the high bits.
#.#~#../.A.:..#/#.#S.../.....#./.B..... 15 15 9999
#..#.../.#~:..#/A..S.../B.#..../.#..#.. 15 15 10000
#.~:..#/...S.../#..#.AB/......./#..#.#. 15 15 4294967296
....#../#.~..../.#:S.#./.A.#.../#.B.#.. 16 17 9223372036854775808
.#.~A.#/..S:.B./..#.#.#/#....#./....... 15 13 18446744073709551615
