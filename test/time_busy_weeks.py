#!/usr/bin/env python3
"""Checks that weeks with very many commands or lots are planned quickly, and well enough."""
import random
import resource
import sys

sys.dont_write_bytecode = True
from constellation import DAY, stamp
from program import plan_of

WEEK = 7 * DAY
CPU_SECONDS = 30  # for each plan


def empty_week():
    """The satellites come by together every four hours, 200 seconds apart."""
    return {
        "start": stamp(0), "end": stamp(WEEK), "antennas": [{"name": "roof", "turn_seconds": 60}],
        "satellites": [{"name": f"s{k}", "recorder_bytes": 10**9} for k in range(3)],
        "passes": [{"satellite": f"s{k}", "antenna": "roof", "start": stamp(time + 200 * k),
                    "end": stamp(time + 200 * k + 600), "rates": [{"bytes_per_second": 9600}]}
                   for k in range(3) for time in range(3600, WEEK, 14_400)]}


def commands_by_end(count, seed=2):
    rng = random.Random(seed)
    return [{"name": f"c{n}", "satellite": f"s{n % 3}", "seconds": rng.randint(20, 100),
             "end": stamp(WEEK * (n + 1) // count)} for n in range(count)]


def photo_week(step):
    """Each satellite takes a photo every `step` seconds, and has a little too much to send."""
    lab = empty_week()
    for satellite in lab["satellites"]:
        satellite["data"] = [{"name": "photo", "at": stamp(time), "bytes": 14_000 * step // 60,
                              "due": stamp(time + DAY // 2)} for time in range(0, WEEK, step)]
    return lab


def sent_of(commands, effort=100, cpu_seconds=CPU_SECONDS):
    lab = empty_week() | {"commands": commands}
    plan = plan_of(lab, effort, exit_codes=(0, 1), cpu_seconds=cpu_seconds)
    return [commands[contact["command_index"]] for contact in plan["contacts"]]


def test_commands_that_fit_are_sent_in_any_order():
    one_too_many = {"name": "extra", "satellite": "s1", "seconds": 600, "end": stamp(5000)}
    for count, with_a_pass in (400, 398), (500, 497):
        commands = commands_by_end(count)
        for order in commands, commands[::-1], random.Random(1).sample(commands, count):
            for sent in sent_of(order), sent_of(order + [one_too_many]):
                assert len(sent) == with_a_pass and one_too_many not in sent, len(sent)


def test_a_tenth_of_the_commands_dont_fit():
    assert len(sent_of(commands_by_end(650))) >= 580


def test_any_overbooked_week_is_quick():
    """With a tenth of the effort it gets a third of the time, and may not just give up."""
    for seed in range(6):
        rng = random.Random(seed)
        commands = commands_by_end(rng.randint(650, 1000), seed)
        if seed % 2 == 1:
            for earlier, command in zip(commands, commands[rng.randint(50, 200):]):
                command["start"] = earlier["end"]
        order = [commands, commands[::-1], rng.sample(commands, len(commands))][seed % 3]
        sent = sent_of(order, effort=10, cpu_seconds=10)

        # Each of the 42 flyovers has 880 seconds between its turns. A shuffled list packs worst.
        share = 0.85 if seed % 3 == 2 else 0.9
        assert sum(command["seconds"] for command in sent) > share * 42 * 880, seed


def test_every_lot_is_due():
    plan = plan_of(photo_week(300), cpu_seconds=CPU_SECONDS)
    rows = [row for satellite in plan["satellites"] for row in satellite["data"]]
    assert len(rows) == 6048 and sum(not row["on_time"] for row in rows) <= 1500


def with_small_recorders(lab):
    for satellite in lab["satellites"]:
        satellite["recorder_bytes"] = 6_000_000
    return lab


def with_drawn_dues_and_priorities(lab):
    rng = random.Random(1)
    for satellite in lab["satellites"]:
        for at, photo in enumerate(satellite["data"]):
            photo["due"] = satellite["data"][rng.randrange(at, len(satellite["data"]))]["due"]
            photo["priority"] = rng.choice([0, 5, 9])
    return lab


def with_passes_that_last_all_week(lab):
    lab["passes"] = [{"satellite": each["name"], "antenna": "roof", "start": lab["start"],
                      "end": lab["end"], "rates": [{"bytes_per_second": 600}]}
                     for each in lab["satellites"]]
    return lab


def seconds_to_plan(lab):
    before = resource.getrusage(resource.RUSAGE_CHILDREN).ru_utime
    plan_of(lab, effort=3, cpu_seconds=CPU_SECONDS)
    return resource.getrusage(resource.RUSAGE_CHILDREN).ru_utime - before


def test_time_grows_in_step_with_the_lots():
    """Eight times the lots would take 64 times as long if the time grew with their square."""
    for vary in (dict, with_small_recorders, with_drawn_dues_and_priorities,
                 with_passes_that_last_all_week):
        few, many = (seconds_to_plan(vary(photo_week(step))) for step in (800, 100))
        assert many < 24 * few, (vary.__name__, few, many)


test_commands_that_fit_are_sent_in_any_order()
test_a_tenth_of_the_commands_dont_fit()
test_any_overbooked_week_is_quick()
test_every_lot_is_due()
test_time_grows_in_step_with_the_lots()
