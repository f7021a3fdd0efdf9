#!/usr/bin/env python3
"""Runs the built server on real sockets, with a large team and the largest requests."""
import concurrent.futures
import datetime
import os
import socket
import subprocess
import time

PORT = int(os.environ["PORT"])
MIDWIVES = [f"m{number:02}" for number in range(50)]
LOOSEST_RULES = ["--max-stretch", "168", "--max-week", "168"]
TODAY = datetime.datetime.now(datetime.timezone.utc).date()


def day(offset):
    return TODAY + datetime.timedelta(days=offset)


def start_server(midwives=MIDWIVES, data="data"):
    tokens = ",".join(f"{name}:the-secret-token-of-{name}" for name in midwives + ["planner"])
    server = subprocess.Popen(
        [os.environ["PROGRAM"], "--listen", f"127.0.0.1:{PORT}", "--data", data, *LOOSEST_RULES],
        env={**os.environ, "TOKENS": tokens},
        stdout=subprocess.PIPE,
    )
    assert server.stdout.readline().startswith(b"listening")
    return server


class Console:
    def __init__(self, name):
        self.stream = socket.create_connection(("127.0.0.1", PORT), timeout=60).makefile("rw")
        self.read_reply()
        self.run(f"login the-secret-token-of-{name}")

    def read_reply(self):
        lines = []
        while not (lines and lines[-1].startswith(("OK", "ERR"))):
            line = self.stream.readline()
            assert line, "the server closed the connection"
            if not line.startswith("*"):
                lines.append(line.rstrip("\n"))
        return lines

    def send(self, line):
        print(line, file=self.stream, flush=True)
        return self.read_reply()

    def run(self, line):
        reply = self.send(line)
        assert reply[-1].startswith("OK"), (line, reply)
        return reply

    def timed(self, line):
        began = time.monotonic()
        reply = self.run(line)
        print(f"{time.monotonic() - began:.3f}s  {line}")
        return reply


def fill_400_days(planner):
    for offset in range(400):
        for index, role in enumerate(["first", "backup"]):
            planner.run(f"plan {MIDWIVES[(2 * offset + index) % 50]} {role} {day(offset + 20)}T08:00 08:00")
    window = f"{day(20)}T08:00 {day(419)}T08:00"
    shifts = planner.timed(f"roster {window}")
    assert len(shifts) == 2 * 399 + 1
    assert planner.timed(f"gaps {window}") == ["OK Uncovered minutes: first call 0, backup 0."]
    assert len(planner.timed(f"fairness {day(200)}")) == 50 + 1


def propose_100_parts(consoles, hour):
    consoles[0].run("swap")
    for offset in [offset for offset in range(105) if offset % 25 != 0]:  # The others are m00's days.
        role = "first" if offset < 50 else "backup"
        consoles[0].run(f"take {role} {day(offset + 20)}T{hour}:00 {hour + 1}:00")
    assert sum(line.startswith("Part") for line in consoles[0].timed("swap")) == 100
    return consoles[0].timed("propose")[-1].rstrip(".").split("waiting for ")[1].split(", ")


def swap_100_parts_with_everyone(consoles):
    awaited = propose_100_parts(consoles, 12)
    with concurrent.futures.ThreadPoolExecutor(len(awaited)) as pool:
        replies = pool.map(lambda name: consoles[MIDWIVES.index(name)].run("confirm 1")[-1], awaited)
        assert list(replies).count("OK Swap 1 has taken effect.") == 1


def withdraw_99_parts(consoles):
    propose_100_parts(consoles, 14)
    consoles[0].timed("withdraw 2 100")
    for _ in range(98):
        reply = consoles[0].run("withdraw 2 2")
    assert reply == ["OK Swap 2 is waiting for m02."]
    assert consoles[0].send("withdraw 2 1") == ["ERR swap: That's its only part. Type: decline 2"]
    assert sum(line.startswith("Part") for line in consoles[2].run("show 2")) == 1
    assert consoles[2].run("confirm 2") == ["OK Swap 2 has taken effect."]


def plan_the_longest_duty(planner, start, last_day):
    # Each colleague has three days without a rest after m00's week. So none can take all of that
    # week, and it has to be searched by the minute.
    planner.run(f"plan m00 first {start} {day(last_day)}T08:00")
    for index, name in enumerate(MIDWIVES[1:]):
        for offset in range(last_day, last_day + 3):
            for hour in [8, 15, 22]:
                planner.run(f"plan {name} backup {day(offset)}T{hour:02}:{index:02} {hour:02}:{index + 1:02}")


def report_398_days(console):
    times = [f"{day(offset)}T{hour:02}:00" for offset in range(-398, 3) for hour in [0, 8, 16]]
    for earlier, start, end in zip(times, times[1:], times[2:]):
        status = console.send(f"report {start} {end}")[-1]
        if status == "ERR time: Work that's reported has to be over. End at now, or earlier.":
            return console.timed(f"report {earlier} now")
        assert status.startswith("OK"), status


def recover_from_the_longest_duty(planner, consoles):
    plan_the_longest_duty(planner, "now", 6)
    choices = [line for line in report_398_days(consoles[0]) if line.startswith("Choice")]
    assert len(choices) == 49
    consoles[0].timed("pick m01")


def answer_others_during_a_long_search(planner, consoles):
    for offset in range(500, 600, 14):
        plan_the_longest_duty(planner, f"{day(offset)}T08:00", offset + 6)
    with concurrent.futures.ThreadPoolExecutor(1) as pool:
        began, waits = time.monotonic(), []
        search = pool.submit(consoles[0].timed, f"away {day(500)} {day(899)}")
        while not search.done():
            asked = time.monotonic()
            planner.run("rules")
            waits.append(time.monotonic() - asked)
        assert max(waits) < (time.monotonic() - began) / 2
        assert sum(line.startswith("Choice") for line in search.result()) == 49


def cover_10_000_shifts(planner, consoles):
    # m00 has 25 shifts a day for 400 days, and m01 is away for a minute of each.
    for number in range(10_000):
        start = f"{day(500 + number // 25)}T{8 + number % 25 // 2:02}:{number % 25 % 2 * 3}"
        planner.run(f"plan m00 first {start}0 {start}5")
        consoles[1].run(f"away {start}2 {start}3")
    assert consoles[1].send(f"away {day(901)} {day(902)}")[-1].startswith("ERR full")
    window = f"{day(500)}T08:00 {day(899)}T21:00"
    assert planner.timed(f"aways {window}")[-1] == "OK 10000 listed."
    reply = consoles[0].timed(f"away {window}")
    assert sum(line.startswith("To cover") for line in reply) == 10_000
    assert sum(line.startswith("Choice") for line in reply) == 49
    assert "first call 50000, backup 50000." in reply[-1]
    assert "first call 49998," in consoles[0].timed("pick m01")[-1]
    assert "first call 50000," in planner.timed(f"cover m00 {window}")[-1]
    consoles[1].timed(f"unaway {window}")


def every_other_minute(offsets):
    for offset in offsets:
        for hour in range(3, 24):  # The clocks change before 03:00.
            for minute in range(0, 60, 2):
                yield f"{day(offset)}T{hour:02}:{minute:02} {hour:02}:{minute + 1:02}"


def report_before_3150_shifts(planner, console):
    for span in every_other_minute([-30]):
        console.run(f"report {span}")
    for span in every_other_minute(range(2, 7)):
        planner.run(f"plan m02 first {span}")
    reply = console.timed(f"report {day(-30)}T03:00 00:00")
    assert sum(line.startswith("You had already") for line in reply) == 630
    assert not any(line.startswith("Warning") for line in reply)


def see_that_everyone_has_left(planner):
    window = f"{day(20)}T08:00 {day(419)}T08:00"
    shifts, gaps = planner.timed(f"roster {window}"), planner.timed(f"gaps {window}")
    assert len(gaps) == len(shifts) and gaps[-1] == shifts[-1]
    assert all(gap.endswith(" has left.") for gap in gaps[:-1])


server = start_server()
try:
    planner = Console("planner")
    consoles = [Console(name) for name in MIDWIVES]
    fill_400_days(planner)
    swap_100_parts_with_everyone(consoles)
    withdraw_99_parts(consoles)
    recover_from_the_longest_duty(planner, consoles)
    answer_others_during_a_long_search(planner, consoles)

    listing = f"roster {day(2)} {day(401)}"
    before = planner.run(listing)
    server.kill()
    server.wait()
    server = start_server()
    assert Console("planner").run(listing) == before
    server.terminate()
    assert server.wait(10) == 0

    server = start_server(midwives=[])
    see_that_everyone_has_left(Console("planner"))
    server.terminate()
    assert server.wait(10) == 0

    server = start_server(data="busy-week")
    report_before_3150_shifts(Console("planner"), Console("m02"))
    server.terminate()
    assert server.wait(10) == 0

    server = start_server(data="more-data")
    cover_10_000_shifts(Console("planner"), [Console(name) for name in MIDWIVES[:2]])
finally:
    server.kill()
