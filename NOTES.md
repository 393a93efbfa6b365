# Notes

## Open questions about the spec
- **Can the sulker stand still?** Here he can't. After two moves the cloud would settle on him, and no hug could ever arrive.
- **Do both friends move at once?** Here one of them steps, or both wait. That's when the cloud matters: in trials it made a chase up to twice as long, and added only a move or two when both friends stepped.
- **Can the sulker be left alone for good?** Not here. In every small park that was tried, two friends could force a hug from anywhere. So each side plays against par, which is how long the chase lasts if nobody slips.

## Rules that must always hold
1. The cloud is always exactly where the sulker stood two moves earlier.
2. A friend never walks under the cloud, and nobody walks through a tree or out of the park.
3. When the computer promises a hug within some number of moves, it delivers.
4. The computer sulker always holds out as long as possible.
5. The count of moves to the finish is exact, and a hint is never worse than another move.
6. The same seed always gives the same park, and a game that can be finished.
7. A mistyped or forbidden move costs me nothing.
