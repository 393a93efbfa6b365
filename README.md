# Leave Me and My Cloud

A sulker wants to be left alone in a park. His friends Abe and Bea want to deliver a hug. His raincloud follows his route two moves late, and they won't walk under it. You play either side, a line at a time, against a computer that has solved the park by working backward from every hug.

    stet build
    tmp/main                            # sulk in a random park
    tmp/main --park 6                   # sulk in the park below
    tmp/main --park 6 --side friends    # deliver the hug there

```text
+---------------------+
|###(~) : ### .  . ###|   S   the sulker
| . ### S  .  .  .  . |  A B  Abe and Bea
| A  .  .  .  .  .  . |  (~)  the cloud
| .  B  .  .  . ### . |   :   where it goes next
|### .  .  . ### .  . |  ###  a tree
+---------------------+
"A hug within 14 moves, we promise!"
Move 1, par 14. Which way? (n, e, s, w)
```

## How to play
- You go first. On his turn the sulker has to take one step. On theirs, one friend steps or both wait.
- If he doubles back, he's under his cloud, `(S)`, and they can't reach him. But they can close his ways out, and he still has to step.
- It's a hug, `@`, when he and a friend share a square.
- Par is how many moves the chase lasts if nobody slips. Match it for a perfect sulk or a perfect hug. After each move you see how many are left, and what a slip cost you.

| Type | To |
|-|-|
| `n`, `e`, `s`, `w` | step as the sulker (or `north`, `up` and so on) |
| `a n`, `b w` | step as Abe or Bea (or just `an`, `bw`) |
| `wait` | keep both friends still |
| `hint`, `undo` | see a best move, or take one back |
| `again`, `swap` | start this park over, on the same side or the other |
| `next`, `park 7` | go to the next park, or to any other |
| `look`, `help`, `quit` | see the park, read the rules, or go home |

## What's proved
For every park and every way of playing:
- The cloud is exactly where the sulker stood two moves earlier. At first it follows two steps that he took before the game began.
- A friend never walks under the cloud or onto the other friend. Nobody ends up in a tree, and a turn is at most one step.
- Every move that the rules allow is accepted, and takes the person that it names the way that it says. A forbidden move changes nothing.
- The count is exact: the friends can force a hug in that many moves, and no fewer.
- The computer's friends deliver the hug within every count that they've promised.
- The computer's sulker is never hugged sooner than any count has said, so he holds out as long as possible.
- A hint is an allowed move, and no other move does better.
- Both sides start on the same squares. The friends are at least three steps from the sulker, he isn't under his cloud, and everyone has grass on at least three sides.
- Par is the exact count at the start, and is at least 10.
- An undo takes back exactly one move, along with the counts that followed it. Neither a move nor an undo changes the park, your side or par.
- The solver always finishes, and gives up on a park only if it has a position from which the hug can't be forced.
- A random park's number is below 10,000.
- The game's code never panics, whatever you type. It can still run out of memory, or be unable to print.

The proofs about play begin once a line has been read as a command, and stop before the answer is put into words. The rules for a start and for a par of 10 are checked on each park as it's made, and one that fails is replaced. What's proved is that none gets past that check, and not that a good park is ever found.

## What's only tested
- Reading what you type, that each command does its job, and the exit codes.
- Drawing the park, and the words and numbers that are printed. Games are checked move by move until every hint and every reply has come up.
- That the search for a good park ends, and that a park's number always gives the same park. test/parks.py checks 32 numbers. slow/all_parks.sh checks all those below 10,000, and has to be run by hand after a change to how parks or starts are chosen. A search takes about a quarter of a second on average.

The solver's counts are also compared with a separate, plain version of the game.
