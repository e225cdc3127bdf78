#!/usr/bin/env python3
"""Plans whole weeks with the built program, and audits what it prints against the input alone."""
import json
import sys
from collections import Counter, deque
from datetime import datetime

sys.dont_write_bytecode = True
import constellation
from program import plan_of


def seconds(text):
    return int(datetime.strptime(text, "%Y-%m-%dT%H:%M:%S%z").timestamp())


def with_times(record):
    """Turns the times in a JSON object into numbers."""
    return {key: seconds(value) if key in ("start", "end", "at", "due") else value
            for key, value in record.items()}


def matching(records, **fields):
    return [each for each in records if all(each.get(key) == fields[key] for key in fields)]


def find_passes(lab, contacts):
    for satellite in lab["satellites"]:
        passes = matching(lab["passes"], satellite=satellite["name"])
        for contact in matching(contacts, satellite=satellite["name"]):
            [contact["pass"]] = [
                each for each in matching(passes, antenna=contact["antenna"])
                if each["start"] <= contact["start"] < contact["end"] <= each["end"]]


def audit_antenna(antenna, contacts):
    assert antenna["can_command"] or not any("command" in contact for contact in contacts)
    down = {second for outage in antenna.get("outages", [])
            for second in range(outage["start"], outage["end"])}
    for contact in contacts:
        assert down.isdisjoint(range(contact["start"], contact["end"])), contact
    for first, second in zip(contacts, contacts[1:]):
        locked = len(down.intersection(range(first["end"], second["start"])))
        turn = 0 if first["pass"] is second["pass"] and not locked else antenna["turn_seconds"]
        assert first["end"] + locked + turn <= second["start"], (first, second)


def audit_command(index, command, contacts):
    [contact] = matching(contacts, command=command["name"], satellite=command["satellite"])
    assert matching(contacts, command_index=index) == [contact], contact
    assert contact["end"] - contact["start"] == command["seconds"], contact
    assert command["start"] <= contact["start"] and contact["end"] <= command["end"], contact
    for second in range(contact["start"], contact["end"]):
        begun = [rate for rate in contact["pass"]["rates"]
                 if contact["pass"]["start"] + rate["after_seconds"] <= second]
        assert begun[-1]["bytes_per_second"] > 0, contact


def audit_satellite(lab, satellite, contacts, printed):
    assert all(first["end"] <= second["start"] for first, second in zip(contacts, contacts[1:]))
    link, photos = {}, {}
    for contact in matching(contacts, command=None):
        for rate in contact["pass"]["rates"]:
            begins = max(contact["start"], contact["pass"]["start"] + rate["after_seconds"])
            link.update(dict.fromkeys(range(begins, contact["end"]), rate["bytes_per_second"]))
    for photo in satellite["data"][1:]:
        photos[photo["at"]] = photos.get(photo["at"], 0) + photo["bytes"]

    health, size = satellite["data"][0]["bytes_per_second"], satellite["recorder_bytes"]
    stored, received, lost = satellite["stored_bytes"], 0, 0
    for second in range(lab["start"], lab["end"]):
        stored += health + photos.get(second, 0)
        if second in link:
            sent = min(stored, link[second])
            stored, received = stored - sent, received + sent
        if stored > size:
            stored, lost = size, lost + stored - size

    totals = dict(gathered=received + stored + lost, received=received, stored=stored, lost=lost)
    for name, total in totals.items():
        assert printed[name] == sum(lot[name] for lot in printed["data"]) == total, name
    assert sum(contact.get("bytes", 0) for contact in contacts) == received
    assert sum(entry["bytes"] for entry in printed["deliveries"]) == received
    assert sum(entry["bytes"] for entry in printed["overwritten"]) == lost
    audit_lots(lab, satellite, link, printed)


def audit_lots(lab, satellite, link, printed):
    """Follows each lot through its priority's queue, and only stops where more than health moves."""
    lots = [{"at": lab["start"] - 1, "bytes": satellite["stored_bytes"]}] + satellite["data"]
    queues, gone, finished, bursts = [deque() for _ in range(10)], Counter(), {}, {}
    for index, lot in enumerate(lots):
        if "at" in lot:
            bursts.setdefault(lot["at"], []).append([index, lot["bytes"]])

    def remove(count, order, place):
        for queue in order:
            while queue and count > 0:
                index, taken = queue[0][0], min(count, queue[0][1])
                gone[index, place] += taken
                count, queue[0][1], finished[index] = count - taken, queue[0][1] - taken, now
                if queue[0][1] == 0:
                    queue.popleft()

    now, stored = lab["start"], 0
    stops = {*link, *bursts, lab["end"] - 1} | {second - 1 for second in link}
    for second in sorted(stops):
        health = [1, lots[1]["bytes_per_second"] * (second + 1 - now)]
        for run in [health] + bursts.get(second, []):
            queues[lots[run[0]].get("priority", 0)].append(run)
            stored += run[1]
        now, sent = second + 1, min(stored, link.get(second, 0))
        lost = max(stored - sent - satellite["recorder_bytes"], 0)
        remove(sent, reversed(queues), "received")
        remove(lost, queues, "lost")
        stored -= sent + lost

    for index, (lot, row) in enumerate(zip(lots, printed["data"], strict=True)):
        assert (row["received"], row["lost"]) == (gone[index, "received"], gone[index, "lost"]), row
        if "due" in lot:
            is_whole = gone[index, "received"] == lot["bytes"]
            assert row["on_time"] == (is_whole and finished[index] <= lot["due"]), row


def audited_plan(mission):
    lab = json.loads(json.dumps(mission), object_hook=with_times)
    plan = plan_of(mission, object_hook=with_times)
    contacts = plan["contacts"]
    find_passes(lab, contacts)
    for antenna in lab["antennas"]:
        audit_antenna(antenna, matching(contacts, antenna=antenna["name"]))
    for index, command in enumerate(lab["commands"]):
        audit_command(index, command, contacts)
    for satellite, printed in zip(lab["satellites"], plan["satellites"], strict=True):
        audit_satellite(lab, satellite, matching(contacts, satellite=satellite["name"]), printed)
    return plan


def main():
    audited_plan(constellation.obstructed(constellation.mission(satellites=6, antennas=2, days=7)))
    audited_plan(constellation.with_outages(
        constellation.mission(satellites=12, antennas=2, days=7), days=7, count=300))

    week = constellation.mission(satellites=30, antennas=2, days=7)
    plan = audited_plan(week)

    # With almost no search, this week loses 14 MB of its 1,390.
    assert sum(printed["lost"] for printed in plan["satellites"]) < 9_000_000

    # Ten times the effort gets 175 down on time.
    plan = audited_plan(constellation.with_due_times(week, 200))
    rows = [row for printed in plan["satellites"] for row in printed["data"]]
    assert len(matching(rows, on_time=True)) >= 173


main()
