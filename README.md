# Leave Me and My Cloud

This is a small pursuit game for the terminal, in which you try to outthink a computer that never makes a mistake.

A sulker wants to be left alone in a park. His friends Abe and Bea want to deliver a hug. His raincloud follows his route two moves late, and they won't walk under it, so doubling back can shield him or trap him. You play either side, by typing a line at a time. The computer has solved the park by working backward from every hug, so it can give you hints, count the moves to the finish and show you where you slipped.

## Building and starting it
The game is written in Stet. Run `stet build` in this folder to build it as tmp/main, and then start it in any of these ways.

    tmp/main                            # sulk in a random park, for practice
    tmp/main --park 6                   # sulk in park 6
    tmp/main --park 6 --side friends    # deliver the hug there
    tmp/main --level medium             # play to win, against the sunset

## A first game
Here the sulker has to stay out of reach for 11 moves, until the sun sets. After the command, you type `e`, `w`, `s` and `quit`, and the game prints all the rest. The first move is good, the second is a small slip, and the third walks straight into Abe.

```text
$ tmp/main --park 6 --level medium
Leave Me and My Cloud, park 6. Type help for the rules.
You're the sulker. Keep moving, and put off the hug for as long as you can.
The friends won't walk under your cloud, which trails two moves behind you.
The level is medium.
To change the level, type level and one of: practice, easy, medium, hard.

+---------------------+
|###(~) : ### .  . ###|   S   the sulker
| . ### S  .  .  .  . |  A B  Abe and Bea
| A  .  .  .  .  .  . |  (~)  the cloud
| .  B  .  .  . ### . |   :   where it goes next
|### .  .  . ### .  . |  ###  a tree
+---------------------+
You can last until sunset.
11 moves until sunset, and 2 lifelines left.
Move 1, par 14. Which way? (n, e, s, w)
e
Abe bounds east.

+---------------------+
|### . (~)### .  . ###|   S   the sulker
| . ### :  S  .  .  . |  A B  Abe and Bea
| .  A  .  .  .  .  . |  (~)  the cloud
| .  B  .  .  . ### . |   :   where it goes next
|### .  .  . ### .  . |  ###  a tree
+---------------------+
You can last until sunset.
10 moves until sunset, and 2 lifelines left.
Move 2, par 14. Which way? (n, e, s, w)
w
That cost you 1 move.
Abe bounds east.

+---------------------+
|### .  . ### .  . ###|   S   the sulker
| . ###(S) :  .  .  . |  A B  Abe and Bea
| .  .  A  .  .  .  . |  (~)  the cloud
| .  B  .  .  . ### . |   :   where it goes next
|### .  .  . ### .  . |  ###  a tree
+---------------------+
You can last until sunset.
9 moves until sunset, and 2 lifelines left.
Move 3, par 14. Which way? (n, e, s, w)
s
That cost you 10 moves.

+---------------------+
|### .  . ### .  . ###|   S   the sulker
| . ### : (~) .  .  . |  A B  Abe and Bea
| .  .  @  .  .  .  . |  (~)  the cloud
| .  B  .  .  . ### . |   :   where it goes next
|### .  .  . ### .  . |  ###  a tree
+---------------------+
HUG! The sulker walks straight into Abe's arms.
That took 3 moves, and par is 14. You had more sulk left in you.
You lose.
What now? (review, retry, score, again, swap, next, quit)
quit
```

To win instead, type `e` four times, and then `s`, `n`, `s`, `n`, `s`, `n` and `w`, each on its own line.

## How to play
- You go first. On his turn the sulker has to take one step. On theirs, one friend steps or both wait.
- Nobody can walk through a tree or the fence, and the two friends can't share a square.
- The cloud, `(~)`, is where the sulker stood two moves earlier, and a friend can't step under it. The `:` shows where it goes next.
- A friend can stand where the cloud goes next, and then hides the `:`.
- If he doubles back, he's under his cloud, `(S)`. That shelters him only if no friend is on that square. Even then they can close his ways out, and he still has to step.
- It's a hug, `@`, when he and a friend share a square. Stepping onto a friend is a hug, even under the cloud, `(@)`.
- A slip is a move that's worse than the best one. Par is how many moves the chase lasts if nobody slips. After each move you see how many are left, and what a slip cost you.
- A sulk or a hug is perfect if it had no slip, hint or undo, and wasn't a retry.

| Type | To |
|-|-|
| `n`, `e`, `s`, `w` | step as the sulker (or `north`, `up` and so on) |
| `a n`, `b w` | step as Abe or Bea (or just `an`, `bw`) |
| `wait` | keep both friends still |
| `hint`, `undo` | see a best move, or take one back |
| `again`, `swap` | start this park over, on the same side or the other |
| `next`, `park 7` | go to the next park, or to any other |
| `level hard` | start this park over, on the same side, at that level |
| `review` | list your slips in a finished game |
| `retry 9` | play a finished game again from just before its move 9 |
| `score` | see this run's wins and losses at each level |
| `look`, `help`, `quit` | see the park, read the rules, or go home |

## Playing to win
The default level, `practice`, has no sunset, winner or score, and its hints and undos are free. Choose another with `--level` or `level`. `again`, `swap`, `next` and `park` keep it. Parks, starts, par, hints, a slip's cost and the computer's moves are the same at every level.

| Level | Spare moves | Lifelines |
|-|-|-|
| `easy` | 4 | 5 |
| `medium` | 2 | 2 |
| `hard` | 0 | 0 |

- **Sunset** sends the friends home. If you're the sulker, it comes after move par − 1 − spare, and if you're the friends, after move par + spare. A move includes the computer's reply. A hug by then wins for the friends, and otherwise the sulker wins. The result is final: moves, hints and undos are then refused.
- **Each prompt** shows the moves until sunset and the lifelines left. It counts the moves to a hug only if the friends can force one by sunset. A game that you can't win any more still plays on.
- **A lifeline** is spent by each hint or undo, and with none left they're refused. Repeating a hint before any further move or undo is free, and so is an undo with nothing to take back. An undo gives back the move's daylight, but never a lifeline. Each new game refills them.
- **`review`** works after any game, practice included. It gives each slip's move number, what you played, its cost and what the hint would have been, and leaves out undone moves. If you lost, it marks the slip that first took the total past your spare moves.
- **`score`** counts each game once, and leaves out retries. Starting a new game in the middle of another is a loss at the old level, if you had moved or spent a lifeline.

## Retrying
Once a game is over, at any level, `retry N` starts a new game just before its move N, in the same park, on the same side and at the same level. N is a move's number, as the prompt and `review` give it.

- The moves before N stand, and `review` and `undo` treat them like any others. Par and sunset are where they were, and the lifelines are refilled.
- A retry is won or lost as usual, and can itself be retried. It's never perfect, and never counts in the score, even if you leave it halfway. The first game's result stands. `again`, `swap`, `next`, `park` and `level` start an ordinary game from move 1, and forget the finished one.
- Until a retry is over, `retry N` and `review` speak of the game that it came from, whatever you've played or undone since. So a mistyped N loses nothing: just type the right one. `review` then begins with "In the game that you're retrying:", and is free.
- Once a retry is over, both speak of the retry itself, and the next retry comes from it. If you undo its ending in practice, it's unfinished again.
- Both are refused in an ordinary game that isn't over. A retry is also refused if N is missing or isn't a move of the finished game. A refusal changes nothing.
- Every game with a sunset can be won without a lifeline. So if you lost, you can retry the slip that `review` marks, or any earlier move, but a later one is refused. `review` still lists the later slips.

## What's proved
Stet's prover has checked the rules in this section for every park and every way of playing. They're about the game's own state. How your typing reaches it, and how it's shown to you, belong to the next section.

**Moving**
- The cloud is exactly where the sulker stood two moves earlier. At first it follows two steps that he took before the game began.
- A friend never walks under the cloud or onto the other friend. Nobody ends up in a tree, and a turn is at most one step.
- Doubling back takes the sulker under his cloud. It's a hug if a friend is on that square, and otherwise the friends can't hug him on their next turn.
- Until the game is over, every move that the rules allow is accepted, and moves the right person the right way. A forbidden move changes nothing.
- An undo takes back exactly one move, with the computer's reply. Neither a move nor an undo changes the park, your side or par.

**Counts and hints**
- The count of moves to the hug is exact: the friends can force one in that many moves, and no fewer.
- The computer's friends keep every promise, unless you undo or retry to before they made it.
- The computer's sulker holds out as long as possible, so he's never hugged sooner than the count says.
- A hint is an allowed move, and no other move does better.

**Winning**
- Sunset comes when "Playing to win" says, and no move is played after it. A hug by then wins for the friends, and otherwise the sulker wins. Moves, hints and undos are then refused.
- The friends promise a hug exactly when they can force one by sunset.
- You can win every game with a sunset, retries included, on either side, without a lifeline. If you play to the end, you win exactly when the slips that you haven't undone cost no more than your spare moves in all.
- A game starts with its level's lifelines, and none ever comes back. Each undo that takes back a move spends one, and so does each hint that isn't a repeat. With none left they're refused, and change nothing.
- A game is perfect exactly when it had no slip, hint or undo, and wasn't a retry.
- A game has a review exactly when it's over. It lists the slips that you haven't undone, in order, each with the move played, its cost and the hint. It marks just the slip that lost the game, if any did.
- Starting a new game leaves the score as it was, apart from one loss at the old level if you left a scored game after moving or spending a lifeline.

**Retrying**
- Every retry keeps a finished game behind it, and an ordinary game keeps none. `retry` speaks of that game while the retry is unfinished, and otherwise of the current one.
- No `retry`, accepted or refused, changes which game the next one speaks of, or anything in that game. Moves, hints and undos leave the kept game alone too.
- A retry is accepted exactly when that game is over, it had that move, and the slips before that move hadn't lost it. A refused one changes nothing, and its reason is true: a move that it names as having lost the game did so, and is the last that can be retried.
- A retry goes on from exactly the position before that move, cloud and all. It keeps the earlier moves, the park, your side, the level, par and sunset, and its lifelines are refilled.
- Starting, playing or leaving a retry never changes the score. The other ways to start a game give an ordinary one, from move 1.

**Parks**
- Both sides start on the same squares. The friends are at least three steps from the sulker, he isn't under his cloud, and everyone has grass on at least three sides.
- Par is the exact count at the start, and is at least 10.
- Those two rules hold because each park is checked against them as it's made, and one that fails is replaced.
- The solver always finishes, and gives up on a park only if it has a position from which the hug can't be forced.
- A random park's number is below 10,000.

The game never crashes, whatever you type, unless it runs out of memory or can't print.

## What's only tested
The rest of the program has tests, but no proof. The tests in src/end_to_end/ type commands into the whole game, and have a file for each part of the rules.

- **Commands.** Tests check how a line is read, that each command is handed to the right rule, and the exit codes. That includes which park, side and level a new game gets, unless it's a retry, and which game `review` speaks of during a retry. Every shortening of a direction's name is tried, and is either that step or no command.
- **What's printed.** Tests check the drawing of the park, and the words and numbers around it. Games are checked move by move until every hint and every reply has come up, and the first game above is played just as it's shown.
- **Levels and the score.** Tests check that a finished game is scored as a win or a loss at its own level, and that parks, hints and replies are the same at every level. The script test/model.py compares these, and what's printed at each level and between retries, with a plain model of the rules over 35,000 random commands.
- **Finding a park.** Tests check that the search for a good park ends, and that a park's number always gives the same park. A search takes about a quarter of a second on average. The script test/parks.py checks 32 numbers. The script slow/all_parks.sh checks all those below 10,000, and has to be run by hand after a change to how parks or starts are chosen.

As a second check on the proofs, the solver's counts are also compared with a separate, plain version of the game.

To check all of this yourself, run `stet prove --thorough` and then `stet test --thorough --scripts`.
