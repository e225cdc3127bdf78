"""Makes up a mission whose passes are spaced and shaped like those of low orbits."""
import random
from datetime import datetime, timezone

START = 1_799_366_400  # 2027-01-08
DAY = 86_400


def stamp(seconds):
    return datetime.fromtimestamp(START + seconds, timezone.utc).strftime("%Y-%m-%dT%H:%M:%SZ")


def flyover_times(rng, days):
    """Twice a day, a satellite comes by on two or three orbits in a row."""
    orbit, phase = rng.randint(5500, 6100), rng.randrange(DAY)
    times = range(rng.randrange(orbit), days * DAY, orbit)
    return [time for time in times if (time + phase) % (DAY // 2) < 15_000]


def make_pass(rng, satellite, antenna, time, length, top_rate):
    start = time + rng.randint(0, 40)
    rates = [{"after_seconds": length * step // 5, "bytes_per_second": top_rate // divisor}
             for step, divisor in enumerate([4, 2, 1, 2, 4])]
    return {"satellite": satellite, "antenna": antenna, "start": stamp(start),
            "end": stamp(start + length), "rates": rates}


def obstructed(lab):
    """Takes each pass's link away while it's low, and for 20 seconds behind a building."""
    for each in lab["passes"]:
        rates = each["rates"]
        rates[0]["bytes_per_second"] = rates[-1]["bytes_per_second"] = 0
        rates.insert(3, {"after_seconds": rates[3]["after_seconds"] - 20, "bytes_per_second": 0})
    return lab


def mission(satellites, antennas, days, seed=1):
    rng = random.Random(seed)
    lab = {"start": stamp(0), "end": stamp(days * DAY), "satellites": [], "passes": [],
           "commands": []}
    lab["antennas"] = [{"name": f"antenna{n}", "turn_seconds": rng.randint(20, 90),
                        "can_command": n % 2 == 0} for n in range(antennas)]
    for number in range(satellites):
        name, rate = f"sat{number}", rng.choice([4800, 9600, 19_200])
        daily = rate * rng.randint(300, 900)
        data = [{"name": "health", "bytes_per_second": daily // DAY // 4}]
        data += [{"name": f"photo{n}", "at": stamp(rng.randrange(days * DAY)), "bytes": daily // 8}
                 for n in range(6 * days)]
        lab["satellites"].append({"name": name, "recorder_bytes": daily,
                                  "stored_bytes": rng.randrange(daily // 2), "data": data})
        for time in flyover_times(rng, days):
            length = rng.randint(240, 720)
            for antenna in lab["antennas"]:
                top_rate = rate * length // rng.randint(500, 700)
                lab["passes"].append(make_pass(rng, name, antenna["name"], time, length, top_rate))
        lab["commands"] += [{"name": f"{name} day {day}", "satellite": name,
                             "seconds": rng.randint(30, 120), "start": stamp(day * DAY),
                             "end": stamp((day + 1) * DAY)} for day in range(days)]
    return lab


def with_outages(lab, days, count, seed=1):
    """Takes each antenna down for a few minutes at a time, and the last for two days too."""
    rng = random.Random(seed)
    for antenna in lab["antennas"]:
        starts = [rng.randrange(-600, days * DAY) for _ in range(count)]
        antenna["outages"] = [{"start": stamp(start), "end": stamp(start + rng.randint(60, 300))}
                              for start in starts]
    lab["antennas"][-1]["outages"].append({"start": stamp(DAY), "end": stamp(3 * DAY)})
    return lab


def with_due_times(lab, count, seed=1):
    """Puts health first, spreads the photos over three priorities, and gives some 12 hours."""
    rng, photos = random.Random(seed), []
    for satellite in lab["satellites"]:
        satellite["data"][0]["priority"] = 9
        photos += satellite["data"][1:]
    for photo in photos:
        photo["priority"] = rng.choice([0, 5, 9])
    for photo in rng.sample(photos, count):
        taken = datetime.strptime(photo["at"], "%Y-%m-%dT%H:%M:%S%z").timestamp()
        photo["due"] = stamp(taken - START + DAY // 2)
    return lab
