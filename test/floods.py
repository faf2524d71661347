#!/usr/bin/env python3
"""Plays the largest rivers through the built program, $PROGRAM, answering each prompt as it comes.

It makes any move that a hint names, and checks the hints and the route counts against the river
that was drawn. Before that, it may play badly to the end of the game, and come back by `retry`.
"""
import os
import random
import re
import subprocess


def count_routes(deer, left, top_row):
    if not left:
        return int(deer[0] == top_row)
    return sum(count_routes(spot, left - {spot}, top_row) for spot in left if reaches(deer, spot))


def reaches(deer, spot):
    if deer is None:
        return spot[0] == 0
    return max(abs(deer[0] - spot[0]), abs(deer[1] - spot[1])) == 1


def read_river(printed):
    """Returns the deer's spot, the uncounted crocodiles' spots by letter, and the top row."""
    drawing = printed.rsplit("#### far bank", 1)[1].split("#### near bank")[0]
    rows = [line for line in drawing.split("\n")[1:] if line][::-1]
    deer, crocodiles = None, {}
    for row, line in enumerate(rows):
        for found in re.finditer(r"\*DEER\*|-==(\w)=<", line):
            spot = (row, found.start() // 8)
            if found[1]:
                crocodiles[found[1]] = spot
            else:
                deer = spot
    return deer, crocodiles, len(rows) - 1


def play(side, number, opponent, is_careless=False):
    arguments = ["--play", side, "--width", "flood", "--number", str(number), *opponent]
    game = subprocess.Popen([os.environ["PROGRAM"], *arguments], text=True, bufsize=1,
                            stdin=subprocess.PIPE, stdout=subprocess.PIPE)
    rng = random.Random(number)

    def read_to_prompt():
        text = ""
        for line in game.stdout:
            text += line
            if re.match(r"(Deer's|Crocodiles') move:|Game over:", line):
                break
        return text

    def say(line):
        game.stdin.write(line + "\n")
        return read_to_prompt()

    printed = read_to_prompt()
    if is_careless:
        # The crocodiles only wait, and the deer makes the last move that she's offered.
        while "Complete routes after each move" not in printed:
            prompt = printed.splitlines()[-1]
            printed = say(re.split("[:,] ", prompt)[-1] if prompt.startswith("Deer") else "wait")
        assert printed.endswith("\n\nGame over: undo, retry, quit\n"), printed
        printed = say("retry")
        assert printed.split("\n")[0].endswith(f". The {side} can win from here."), printed
        assert say("retry").startswith(f"No need: the {side} can still win from here.\n")

    while "Complete routes after each move" not in printed:
        deer, crocodiles, top_row = read_river(printed)
        left = set(crocodiles.values())
        shown = say("routes").split()[0].replace("No", "0")
        assert int(shown) == count_routes(deer, left, top_row), printed

        # The side has a sure win, so there's no warning between the hint and the next prompt.
        hint, _prompt = say("hint").splitlines()
        moves = re.split(", | or ", re.match(r"Hint: (.*)", hint)[1])
        assert side == "deer" or len(moves) == 1, moves
        for move in moves:
            if move.startswith("hop "):
                spot = crocodiles[move[-1]]
                assert count_routes(spot, left - {spot}, top_row) > 0, printed + move
        printed = say(rng.choice(moves))

    assert f"THE {side.upper()} WIN" in printed, printed
    assert ("\nSecond chances: 1\n" in printed) == is_careless, printed
    assert ("the last route was lost here" in printed) == (side == "crocodiles"), printed
    assert printed.endswith(f"\nFor the same river again: {' '.join(arguments)}\n"), printed
    assert game.wait() == 0


for number in [0, 1, 2, 3, 9999, 4294967295]:
    for opponent in [[], ["--computer", "gentle"]]:
        play("deer", number, opponent)
        play("crocodiles", number, opponent)

# This one begins with over a thousand routes.
play("deer", 516, [])

for number in [0, 4294967295]:
    play("deer", number, [], is_careless=True)
    play("crocodiles", number, [], is_careless=True)
