// Games in park 6 that several tests play. Par there is 14 for the sulker, and 13 for the friends.

// The sulker's best 13 moves, which last until sunset at hard. In practice, one more ends in the
// hug.
pub const perfect_sulk = "e, e, e, e, s, n, s, n, s, n, w, n, w"
pub const perfect_practice_sulk = "{perfect_sulk}, s"

// Move 2 costs one move, and the sulker then plays his best. He wins at medium, where the sun sets
// after move 11. At hard he's hugged on move 13.
pub const small_slip = "e, w"
pub const recovery = "e, e, e, n, s, e, w, e, w"
pub const medium_win = "{small_slip}, {recovery}"
pub const hard_loss = "{medium_win}, n, w"

// After the small slip, move 3 walks into Abe's arms, which costs ten more.
pub const blunder = "{small_slip}, s"

// Moves 2, 4 and 7 are slips. At easy, move 4 loses the game, and the hug comes on move 8.
pub const pacing = "e, w, e, w, e, w, e, w"

// The friends' move 2 costs two moves, and they then play their best. At hard, the sun sets after
// these 13 moves, two short of the hug.
pub const needless_wait = "ae, wait"
pub const late_chase = "ae, ae, ae, ae, bn, be, be, be, ae, an, aw"
pub const friends_hard_loss = "{needless_wait}, {late_chase}"
