#!/usr/bin/env python3
"""Runs the built program, $PROGRAM, over real pipes: large batches, kills, signals and stalls."""
import contextlib
import json
import os
import random
import resource
import signal
import subprocess
import threading
import time
from collections import deque

FIRST_FEED = "feed 1 carton 1 lane 1\n"


def start(lanes, loop, a, b, *options, log=None):
    plan = {
        "lanes": lanes,
        "recirculation": {"capacity": loop, "travel_ms": 0},
        "pallets": {"a": a, "b": b},
    }
    with open("plan.json", "w") as file:
        json.dump(plan, file)
    with open("report", "w") as report:
        return subprocess.Popen(
            [os.environ["PROGRAM"], "plan.json", *options],
            stdin=subprocess.PIPE, stdout=subprocess.PIPE, stderr=log or report, text=True,
        )


def say(process, text):
    process.stdin.write(text)
    process.stdin.flush()


def say_if_alive(process, text):
    with contextlib.suppress(BrokenPipeError):
        os.write(process.stdin.fileno(), text.encode())


def start_first_feed(process):
    """Reports carton 1 to a new run, and reads its answers, which leaves move 1 underway."""
    say(process, "carton 1 x\n")
    assert process.stdout.readline() == "seen 1\n"
    assert process.stdout.readline() == FIRST_FEED


def fill(pipe):
    """Fills a pipe, as a backlog of unread lines would, and returns how many bytes that took."""
    size = 0
    with open(f"/proc/self/fd/{pipe.fileno()}", "wb", buffering=0) as output:
        os.set_blocking(output.fileno(), False)
        while written := output.write(b"-" * 4096):
            size += written
    return size


def expect_ending(process, code, text):
    actual = process.wait(60)
    with open("report") as file:
        report = file.read()
    assert actual == code and text in report, (actual, report[:500])


def large_batch(*options, size=10_000, lane_count=12, lane_capacity=8, loop_capacity=1000):
    rng = random.Random(1)
    batch = [f"p{rng.randrange(40)}" for _ in range(size)]
    orders = {"a": batch[0::2], "b": batch[1::2]}
    for at in range(0, size, 200):
        batch[at:at + 200] = rng.sample(batch[at:at + 200], len(batch[at:at + 200]))
    layers = [[order[at:at + 10] for at in range(0, len(order), 10)] for order in orders.values()]

    process = start([lane_capacity] * lane_count, loop_capacity, *layers, *options)
    say(process, "".join(f"carton {n} {p}\n" for n, p in enumerate(batch, 1)) + f"end {size}\n")
    infeed, loop = deque(range(1, size + 1)), deque()
    lanes = [deque() for _ in range(lane_count)]
    stacked = {"a": [], "b": []}
    for line in process.stdout:
        words = line.split()
        if words[0] == "seen":
            continue
        carton, lane = int(words[3]), lanes[int(words[5]) - 1]
        assert {"feed": infeed, "recall": loop}.get(words[0], lane).popleft() == carton
        if words[0] == "pick":
            stacked[words[7]].append(carton)
        else:
            (loop if words[0] == "divert" else lane).append(carton)
        assert len(lane) <= lane_capacity and len(loop) <= loop_capacity
        say(process, f"done {words[1]}\n")

    expect_ending(process, 0, "complete: ")
    for robot, cartons in stacked.items():
        assert [batch[carton - 1] for carton in cartons] == orders[robot]
        listing = ", ".join(f"{carton} {batch[carton - 1]}" for carton in cartons)
        expect_ending(process, 0, f"pallet {robot} (complete): {listing}\n")


def full_pallets_that_are_lifted_and_stacked_again(size=1000):
    """The cartons are named from the bottom up, and each replacement goes to its carton's slot."""
    orders = [[[f"{robot}{n}"] for n in range(size // 2)] for robot in "ab"]
    batch = [layer[0] for pair in zip(*orders) for layer in pair]

    def stack_batch(first, *options):
        process = start([2, 2], 2, *orders, "--state", "lifted", *options)
        scans = "".join(f"carton {n} {p}\n" for n, p in enumerate(batch, first))
        say(process, f"{scans}end {first + size - 1}\n")
        slots = {}
        for words in map(str.split, process.stdout):
            if words[0] == "pick":
                slots[int(words[3]) - first] = words[6:]
            if words[0] != "seen":
                say(process, f"done {words[1]}\n")
        expect_ending(process, 0, "complete: ")
        return process, slots

    _, before = stack_batch(1)
    process, after = stack_batch(size + 1, "--more", *(f"--lift={n + 1}" for n in range(size)))
    assert len(before) == size and after == before
    lifted = ", ".join(f"{n} {p}" for n, p in enumerate(batch, 1))
    expect_ending(process, 0, f"infeed: empty\nlifted: {lifted}\n")


def batch_that_is_killed_again_and_again(size=300):
    """The equipment makes each numbered move once, and repeats the reports that weren't seen."""
    rng = random.Random(1)
    order = [f"p{rng.randrange(10)}" for _ in range(size)]
    batch = [p for at in range(0, size, 10) for p in rng.sample(order[at:at + 10], 10)]
    infeed, loop, lanes, stacked = deque(range(1, size + 1)), deque(), [deque(), deque()], []
    made, seen, code, kills = {}, 0, None, -1
    while code != 0:
        kills += 1
        options = ["--state", "killed", "--timeout", "20ms", "--attempts", "1000"]
        process = start([3, 3], size, [order], [], *options)
        killer = threading.Timer(rng.uniform(0, 0.05 + kills * 0.01), process.kill)
        killer.start()
        reports = "".join(f"carton {n + 1} {batch[n]}\n" for n in range(seen, size))
        say_if_alive(process, f"{reports}end {size}\n")
        for line in process.stdout:
            words = line.split()
            if words[0] == "seen":
                seen = size if words[1] == "all" else int(words[1])
                continue
            if words[1] not in made:
                made[words[1]] = line
                carton, lane = int(words[3]), lanes[int(words[5]) - 1]
                assert {"feed": infeed, "recall": loop}.get(words[0], lane).popleft() == carton
                {"pick": stacked, "divert": loop}.get(words[0], lane).append(carton)
            assert made[words[1]] == line
            say_if_alive(process, f"done {words[1]}\n")
        code = process.wait(60)
        killer.cancel()
        assert code in (0, -signal.SIGKILL)

    assert [batch[carton - 1] for carton in stacked] == order
    listing = ", ".join(f"{carton} {batch[carton - 1]}" for carton in stacked)
    expect_ending(process, 0, f"pallet a (complete): {listing}\n")
    diversions = sum(line.startswith("divert") for line in made.values())
    expect_ending(process, 0, f"diversions: {diversions}\n")


def state_file_that_is_in_use_and_then_cannot_grow():
    def start_saving():
        return start([2], 1, [["x"]], [], "--state", "limited")

    first = start_saving()
    start_first_feed(first)
    expect_ending(start_saving(), 2, "the state file is in use by another run\n")

    first.kill()
    first.wait(60)
    second = start([2], 1, [["x"]], [], "--state", "limited", log=subprocess.PIPE)
    say(second, "carton 1 x\n")
    assert second.stdout.readline() == "seen 1\n"
    limit = os.path.getsize("limited") + 1
    resource.prlimit(second.pid, resource.RLIMIT_FSIZE, (limit, limit))
    say(second, "done 1\n")
    assert second.stdout.read() == "" and second.wait(60) == 3
    assert "\nunsaved: the state file can't be written\n" in second.stderr.read()

    third = start_saving()
    say(third, "done 1\n")
    assert third.stdout.readline() == "pick 2 carton 1 lane 1 robot a layer 1 slot 1\n"
    say(third, "done 2\n")
    expect_ending(third, 0, "complete: ")


def scanner_that_changes_every_carton(size=100_000):
    """The feed of carton 1 keeps the run open while each carton is changed, and that's repeated."""
    process = start([2], 1, [["x"]], [])
    start_first_feed(process)
    numbers = range(1, size + 1)
    process.communicate("".join(f"carton {n} {p}\n" for p in "xyy" for n in numbers) + "done 1\n")

    changes = "".join(f"  carton {n} was x, then y\n" for n in numbers)
    expect_ending(process, 3, f"contradicted: the scanner's reports disagree\n{changes}pallet a ")
    infeed = ", ".join(f"{n} x (doubtful)" for n in numbers[1:])
    expect_ending(process, 3, f"lane 1: 1 x (doubtful)\nloop: empty\ninfeed: {infeed}\n")


def signal_during_a_move():
    process = start([2], 1, [["x"]], [], "--timeout", "200ms", "--attempts", "1000")
    start_first_feed(process)
    process.send_signal(signal.SIGTERM)
    assert process.stdout.readline() == FIRST_FEED and process.stdout.readline() == FIRST_FEED
    say(process, "done 1\n")
    assert all(line == FIRST_FEED for line in process.stdout)
    expect_ending(process, 4, "lane 1: 1 x\n")


def equipment_that_stops_reading():
    process = start([2], 1, [["x"]], [], "--timeout", "200ms")
    fill(process.stdout)
    say(process, "carton 1 x\n")
    expect_ending(process, 3, "infeed: 1 x (unconfirmed)\n")


def input_that_never_lets_up():
    process = start([2], 1, [["x"]], [], "--timeout", "200ms")
    scanner = subprocess.Popen(["yes", "carton 1 x"], stdout=process.stdin)
    assert process.stdout.read().count(FIRST_FEED) == 3
    expect_ending(process, 3, "infeed: 1 x (unconfirmed)\n")
    scanner.wait(60)


def stall_the_log(last_words, meanwhile, *options):
    """During move 1, holds the coordinator up at a log line, which it reads with `last_words`."""
    process = start([2], 1, [["x"]], [], *options, log=subprocess.PIPE)
    filler = fill(process.stderr)
    start_first_feed(process)
    say(process, "hello\n" + last_words)
    time.sleep(0.3)
    meanwhile(process)
    process.stderr.read(filler)
    return process


def stop_while_the_log_is_stalled(stop):
    process = stall_the_log("done 1\n", stop)
    assert process.stdout.readline() == ""
    assert process.wait(60) == 4 and "lane 1: 1 x\n" in process.stderr.read()


def confirmation_while_the_log_is_stalled():
    def confirm_and_outlast_the_timeout(process):
        say(process, "done 1\n")
        time.sleep(2)

    options = ["--timeout", "2s", "--attempts", "1"]
    process = stall_the_log("", confirm_and_outlast_the_timeout, *options)
    assert process.stdout.readline() == "pick 2 carton 1 lane 1 robot a layer 1 slot 1\n"
    say(process, "done 2\n")
    assert process.wait(60) == 0


def commands_are_sent_before_they_are_logged():
    process = start([2], 1, [["x"]], [], "--timeout", "200ms", "--attempts", "2", log=subprocess.PIPE)
    filler = fill(process.stderr)
    start_first_feed(process)
    assert process.stdout.readline() == FIRST_FEED
    process.stderr.read(filler)
    assert process.wait(60) == 3


if __name__ == "__main__":
    signal.alarm(120)  # A read of a line that never comes fails the script.
    large_batch()
    full_pallets_that_are_lifted_and_stacked_again()
    batch_that_is_killed_again_and_again()
    state_file_that_is_in_use_and_then_cannot_grow()
    scanner_that_changes_every_carton()
    signal_during_a_move()
    equipment_that_stops_reading()
    input_that_never_lets_up()
    stop_while_the_log_is_stalled(lambda process: process.send_signal(signal.SIGTERM))
    stop_while_the_log_is_stalled(lambda process: say(process, "stop\n"))
    confirmation_while_the_log_is_stalled()
    commands_are_sent_before_they_are_logged()
