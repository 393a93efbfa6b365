# Reviews

## 2027-01-08, after "Retry from a move"
No bug found.

### What was tried
- 360,000 random commands in 12 parks, from 0 to 2^64 - 1, on both sides and at every level, against a separate solver and model. Pictures, counts, hints, replies, sunset, lifelines, reviews, retries and the score all agreed.
- Odd numbers for `retry` and `park` (signed, padded, huge, with separators), text that isn't ASCII, tabs, CRLF, a last line with no newline, and bad or repeated options.
- A real terminal, closed input, a full disk, a closed pipe, and the program piped into itself.
- A game of a million moves, reviewed and retried (1.4 s), and 200 parks in a row above 10,000 (35 s).

### For the owner to decide
Both are deliberate, and are in NOTES.md.

1. **`review` lists slips that `retry` refuses.** With `--park 6 --level easy`, `e w e w e w e w` loses, and `review` lists moves 2, 4 and 7. `retry 7` answers "Move 4 lost the game, so you can't win from a later move." The ticket allows any move of the game. The reason isn't quite true at easy or medium, either: from move 7, three of the five lifelines would undo back to move 4, which can be won. This is the open question in NOTES.md.
2. **A mistyped `retry` throws the finished game away.** With `--park 6 --level hard`, play `e e e e s n s n s n w n w`, and type `retry 1` for `retry 11`. Now `retry 11` and `review` are refused, and `undo` has nothing to take back. The score is kept, but the moves have to be typed again, which is what `retry` was meant to spare. For the same reason, retrying an early slip gives up the chance to retry a later one.
