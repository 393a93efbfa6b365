# Leave Me and My Cloud

A sulker wants to be left alone in a park. His friends Abe and Bea want to deliver a hug. His raincloud follows his route two moves late, and they won't walk under it. You play either side, a line at a time, against a computer that has solved the park by working backward from every hug.

    stet build
    tmp/main                            # sulk in a random park
    tmp/main --park 6                   # sulk in the park below
    tmp/main --park 6 --side friends    # deliver the hug there

```text
+---------------------+
|###(~) : ### .  . ###|   S   the sulker
| . ### S  .  .  .  . |  A B  Abe and Bea
| A  .  .  .  .  .  . |  (~)  the cloud
| .  B  .  .  . ### . |   :   where it goes next
|### .  .  . ### .  . |  ###  a tree
+---------------------+
"A hug within 14 moves, we promise!"
Move 1, par 14. Which way? (n, e, s, w)
```

## How to play
- You go first. On his turn the sulker has to take one step. On theirs, one friend steps or both wait.
- If he doubles back, he's under his cloud, `(S)`, and they can't reach him. But they can close his ways out, and he still has to step.
- It's a hug, `@`, when he and a friend share a square.
- Par is how many moves the chase lasts if nobody slips. Match it for a perfect sulk or a perfect hug. After each move you see how many are left, and what a slip cost you.

| Type | To |
|-|-|
| `n`, `e`, `s`, `w` | step as the sulker (or `north`, `up` and so on) |
| `a n`, `b w` | step as Abe or Bea (or just `an`, `bw`) |
| `wait` | keep both friends still |
| `hint`, `undo` | see a best move, or take one back |
| `again`, `swap` | start this park over, on the same side or the other |
| `next`, `park 7` | go to the next park, or to any other |
| `look`, `help`, `quit` | see the park, read the rules, or go home |

## What's proved
For every park and every way of playing:
- The cloud is exactly where the sulker stood two moves earlier. At first it follows two steps that he took before the game began.
- A friend never walks under the cloud. Nobody ends up in a tree, and a turn is at most one step.
- The count is exact: the friends can force a hug in that many moves, and no fewer.
- The computer's friends deliver the hug within every count that they've promised.
- The computer's sulker is never hugged sooner than any count has said, so he holds out as long as possible.
- A hint is an allowed move, and no other move does better.
- A forbidden move changes nothing.
- The solver gives up on a park only if it has a position from which the hug can't be forced.

## What's only tested
- That the rules allow all the moves that they should, and that each goes the way it says. The solver's counts are also compared with a separate, plain version of the game.
- Reading what you type, drawing the park, and the words and numbers that are printed.
- That a park's number always gives the same park, and that the search for a good one ends, with a par of at least 10. It takes about a sixth of a second on average.
