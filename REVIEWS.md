# Reviews

## 2027-01-08, after "Retry from a move"
No bug found.

### What was tried
- 360,000 random commands in 12 parks, from 0 to 2^64 - 1, on both sides and at every level, against a separate solver and model. Pictures, counts, hints, replies, sunset, lifelines, reviews, retries and the score all agreed.
- Odd numbers for `retry` and `park` (signed, padded, huge, with separators), text that isn't ASCII, tabs, CRLF, a last line with no newline, and bad or repeated options.
- A real terminal, closed input, a full disk, a closed pipe, and the program piped into itself.
- A game of a million moves, reviewed and retried (1.4 s), and 200 parks in a row above 10,000 (35 s).

### For the owner to decide
Both are deliberate, and are in NOTES.md.

1. **`review` lists slips that `retry` refuses.** With `--park 6 --level easy`, `e w e w e w e w` loses, and `review` lists moves 2, 4 and 7. `retry 7` answers "Move 4 lost the game, so you can't win from a later move." The ticket allows any move of the game. The reason isn't quite true at easy or medium, either: from move 7, three of the five lifelines would undo back to move 4, which can be won. This is the open question in NOTES.md.
2. **A mistyped `retry` throws the finished game away.** With `--park 6 --level hard`, play `e e e e s n s n s n w n w`, and type `retry 1` for `retry 11`. Now `retry 11` and `review` are refused, and `undo` has nothing to take back. The score is kept, but the moves have to be typed again, which is what `retry` was meant to spare. For the same reason, retrying an early slip gives up the chance to retry a later one.

## 2027-01-08, a second look
No bug found.

### What was tried
- All 10,000 random parks, on both sides, in over a million moves. The hints always reached par, and the same moves won a perfect game at hard. In random games, the reply, the hugger's name and the cloud agreed with the picture, and the verdict, review and score agreed with the costs shown.
- Every game lost there was played to a win by retrying the marked slip with the hint from `review`. Each of those 88,861 retries showed the same picture and prompt as before, and none changed the score.
- slow/all_parks.sh, which passes. 143 pairs of numbers, such as 3067 and 3075, give the same park and start, which no rule forbids.
- The ticket's six cases, as written, through the built program.
- Signals, stopping and resuming, a terminal that goes away, nonblocking pipes, input a byte at a time, and five minutes of an idle player or a stalled reader.
- A byte order mark, an arrow key, words that resemble moves (`bea`, `await`), a line of 100 MB (1.7 s), and memory over runs of 500 parks (at most 82 MB).

### For the owner to decide
Both are deliberate, and are in NOTES.md. The two above are still open.

1. **`u` is `undo`, though `up` is a move.** With `--park 6 --level medium`, play `e e e e s`, and type `u` for `up`, as one types `n` for `north`. It takes back move 5, and spends a lifeline that never comes back, so the game can't be perfect. `d`, `l` and `r` are refused for free. Help mentions `u`, but README.md doesn't.
2. **Doubling back isn't always the shelter that help and README.md describe.** Both say that if he doubles back, "they can't reach him". With `--park 41 --level medium`, play `n e`. Abe steps onto the square just left, which hides the `:`. Then `w` is a hug under the cloud, `(@)`, and a final loss. It follows from the rule that sharing a square is a hug, but only NOTES.md says that the cloud is no exception.
