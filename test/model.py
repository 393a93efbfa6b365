#!/usr/bin/env python3
"""Types random commands, and checks every answer against a plain model of the rules: practice and
the other levels, sunset, lifelines, review, retry and the score.

The model gets the pictures, counts, hints and replies from a practice game that's played alongside,
so this also checks that those are the same at every level.
"""
import collections
import copy
import math
import os
import random
import re
import signal
import subprocess

signal.alarm(120)  # An answer that never arrives would otherwise hang this script.

SCORED_LEVELS = ["easy", "medium", "hard"]
SPARE_MOVES = {"practice": math.inf, "easy": 4, "medium": 2, "hard": 0}
LIFELINES = {"practice": math.inf, "easy": 5, "medium": 2, "hard": 0}
WAYS = ["north", "east", "south", "west"]
MOVES = {
    "sulker": {way[0]: way for way in WAYS},
    "friends": {"wait": "wait"}
    | {f"{who[0].lower()} {way[0]}": f"{who} {way}" for who in ["Abe", "Bea"] for way in WAYS},
}
FINAL = "The game is over, and the result is final.\n"
NONE_LEFT = "You have no lifelines left.\n"


def start(*options):
    command = [os.environ["PROGRAM"], "--park", "6", *options]
    program = subprocess.Popen(command, stdin=subprocess.PIPE, stdout=subprocess.PIPE, text=True)
    ask(program, "look")
    return program


def ask(program, line):
    """Returns the answer to a line. The answer to the nonsense after it shows where that ends."""
    print(f"{line}\n---", file=program.stdin, flush=True)
    answer = ""
    while not (printed := next(program.stdout)).startswith("I didn't follow"):
        answer += printed
    return answer


def counted(count, one, many=None):
    return f"{count} {one if count == 1 else many or one + 's'}"


def above_caption(answer):
    return answer.rpartition("-+\n")[0]


class Run:
    """What lasts from one game to the next."""

    def __init__(self, practice):
        self.practice = practice  # A second copy of the program, which plays the same moves in practice.
        self.score = collections.Counter()  # Counts the games at each level, by "win" or "lose".
        self.endings_seen = set()  # These two show whether the random commands reached every case.
        self.retries_seen = set()

    def check_score(self, answer):
        for printed, level in zip(answer.splitlines(), SCORED_LEVELS, strict=True):
            wins, losses = self.score[level, "win"], self.score[level, "lose"]
            assert printed == f"At {level}: {counted(wins, 'win')} and {counted(losses, 'loss', 'losses')}."


class Game:
    def __init__(self, run, side, level):
        self.run, self.side, self.level = run, side, level
        self.spare, self.lifelines = SPARE_MOVES[level], LIFELINES[level]
        par = int(re.search(r"par (\d+)", self.ask_practice("look"))[1])
        self.sunset = par - 1 - self.spare if side == "sulker" else par + self.spare
        if level == "practice":
            self.sunset = math.inf
        self.moves = []  # Each is what was played, its cost and the hint.
        self.has_hint = False
        self.was_helped = False
        self.ending = None  # Once the game is over, it's "HUG!" or "SUNSET!".
        self.is_retry = False
        self.origin = None  # The finished game that a retry came from.

    def winner(self):
        """Returns the side that won. Nobody has until the game is over, or ever in practice."""
        if not self.ending or self.level == "practice":
            return None
        return "friends" if self.ending == "HUG!" else "sulker"

    def verdict(self):
        """Returns "win" or "lose" for the player, if there's a winner."""
        if not self.winner():
            return None
        return "win" if self.winner() == self.side else "lose"

    def ask_practice(self, line):
        return ask(self.run.practice, line)

    def best_move(self):
        return re.search(r"\((.+)\)", self.ask_practice("hint"))[1]

    def spend_lifeline(self):
        self.lifelines -= 1
        self.was_helped = True

    def check_move(self, line, answer):
        hint = None if self.ending else self.best_move()
        expected = self.ask_practice(line)
        if not above_caption(expected):
            assert answer == expected
            return
        assert above_caption(answer) == above_caption(expected)
        cost = re.search(r"That cost you (\d+)", expected)
        self.moves.append((line, int(cost[1]) if cost else 0, hint))
        self.has_hint = False
        if "HUG!" in expected:
            self.ending = "HUG!"
        elif len(self.moves) == self.sunset:
            self.ending = "SUNSET!"
        if verdict := self.verdict():
            assert (verdict == "win") == (sum(cost for _, cost, _ in self.moves) <= self.spare)
            self.run.score[self.level, verdict] += not self.is_retry
            self.run.endings_seen.add((self.side, self.level, verdict, self.is_retry))
        self.check_scene(answer)

    def check_hint(self, answer):
        if not self.has_hint and not self.ending:
            if self.lifelines == 0:
                assert answer == NONE_LEFT
                return
            self.spend_lifeline()
            self.has_hint = True
        assert answer == self.ask_practice("hint") + self.allowance()

    def check_undo(self, answer):
        if not self.moves:
            assert answer == "There's no move to take back.\n"
        elif self.lifelines == 0:
            assert answer == NONE_LEFT
        else:
            self.ask_practice("undo")
            self.moves.pop()
            self.spend_lifeline()
            self.has_hint, self.ending = False, None
            self.check_scene(answer)

    def allowance(self):
        if self.level == "practice":
            return ""
        daylight = counted(self.sunset - len(self.moves), "move")
        return f"{daylight} until sunset, and {counted(self.lifelines, 'lifeline')} left.\n"

    def check_scene(self, answer):
        picture, _, expected = self.ask_practice("look").rpartition("-+\n")
        above, _, caption = answer.rpartition("-+\n")
        assert above.endswith(picture)
        if self.ending:
            assert caption.startswith(self.ending) and ("HUG!" in expected) == (self.ending == "HUG!")
            assert re.findall(r"^You (win|lose)", caption, re.M) == ([self.verdict()] if self.winner() else [])
            has_slipped = any(cost for _, cost, _ in self.moves)
            assert ("perfect" in caption) == (not has_slipped and not self.was_helped and not self.is_retry)
            return
        count, question = expected.splitlines()
        if len(self.moves) + int(re.search(r"\d+", count)[0]) > self.sunset:
            count = f"{'You' if self.side == 'sulker' else 'The sulker'} can last until sunset."
        assert caption == f"{count}\n{self.allowance()}{question}\n"

    def review(self):
        if self.is_retry and not self.ending:
            return ["In the game that you're retrying:", *self.origin.review()]
        if not self.ending:
            return ["There's no review until the game is over."]
        lines, total, names, needs_mark = [], 0, MOVES[self.side], self.verdict() == "lose"
        for number, (played, cost, hint) in enumerate(self.moves, 1):
            total += cost
            if cost:
                lines.append(f"Move {number}: {names[played]} cost you {counted(cost, 'move')}.")
                lines[-1] += f" The hint would have been {names[hint]}."
            if needs_mark and total > self.spare:
                lines[-1] += " This slip lost the game."
                needs_mark = False
        return lines or ["There are no slips to review."]

    def check_retry(self, word, answer):
        if not self.ending and not self.is_retry:
            assert answer == "There's no retry until the game is over.\n"
            return
        finished = copy.copy(self) if self.ending else self.origin
        if not word.isdigit() or not 1 <= int(word) <= len(finished.moves):
            assert answer == f"Type retry and the number of a move, from 1 to {len(finished.moves)}.\n", answer
            return
        total = 0
        for number, (_, cost, _) in enumerate(finished.moves[: int(word) - 1], 1):
            total += cost
            if total > self.spare:
                assert answer == f"Move {number} lost the game, so you can't retry a later move. Try retry {number}.\n", answer
                return
        assert answer.startswith("This is a retry, and it isn't scored.\n\n+-"), answer
        self.run.retries_seen.add((self.side, self.level, self.is_retry, bool(self.ending)))
        self.origin, self.moves = finished, finished.moves[: int(word) - 1]
        for line in ["again"] + [played for played, _, _ in self.moves]:
            self.ask_practice(line)
        self.lifelines, self.has_hint, self.was_helped = LIFELINES[self.level], False, False
        self.ending, self.is_retry = None, True
        self.check_scene(answer)

    def check_new_game(self, line, answer):
        is_scored = self.level in SCORED_LEVELS and not self.is_retry
        is_loss = is_scored and not self.ending and bool(self.moves or self.was_helped)
        assert (f"counts as a loss at {self.level}." in answer) == is_loss
        self.run.score[self.level, "lose"] += is_loss
        self.ask_practice("again" if line.startswith("level") else line)
        side = next(side for side in MOVES if side != self.side) if line == "swap" else self.side
        game = Game(self.run, side, line.split()[1] if line.startswith("level") else self.level)
        assert f"The level is {game.level}." in answer
        game.check_scene(answer)
        return game


def random_line(rng, game):
    if rng.random() < (0.3 if game.ending else 0.02):
        longest = max(len(game.moves), len(game.origin.moves) if game.origin else 0)
        return f"retry {rng.choice(['', 'x', *range(longest + 2)])}"
    if rng.random() < (0.3 if game.ending else 0.02):
        if rng.random() < 0.02:  # Making a park is slow.
            return rng.choice(["next", "park 18"])
        return rng.choice(["again", "swap", f"level {rng.choice(list(LIFELINES))}"])
    if game.ending or rng.random() < 0.3:
        return rng.choice(["hint", "undo", "look", "review", "score", rng.choice(list(MOVES[game.side]))])
    return game.best_move() if rng.random() < 0.85 else rng.choice(list(MOVES[game.side]))


def check_answer(game, line, answer):
    """Returns the game that's being played after the line."""
    if line.startswith(("again", "swap", "next", "park", "level")):
        return game.check_new_game(line, answer)
    if line.startswith("retry"):
        game.check_retry(line.removeprefix("retry "), answer)
    elif line == "look":
        game.check_scene(answer)
    elif line == "review":
        assert answer.splitlines() == game.review(), answer
    elif line == "score":
        game.run.check_score(answer)
    elif game.winner():
        assert answer == FINAL, answer
    elif line == "hint":
        game.check_hint(answer)
    elif line == "undo":
        game.check_undo(answer)
    else:
        game.check_move(line, answer)
    return game


def main():
    rng = random.Random(0)
    with start() as practice, start("--level", "easy") as program:
        run = Run(practice)
        game = Game(run, "sulker", "easy")
        for _ in range(35_000):
            line = random_line(rng, game)
            game = check_answer(game, line, ask(program, line))

    assert len(run.endings_seen) == 24, "each side should have won and lost at each level, with and without a retry"
    assert len(run.retries_seen) == 24, "each side should have retried at each level: after a game, and during and after a retry"


main()
