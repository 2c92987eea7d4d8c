#!/usr/bin/env python3
"""Runs the built server at its largest sizes: top speed, the longest line, a million samples in
the buffer, full pages, many readers at once, a rise that fills the stiffness gauge, 100 lots of 100
specimens, both put in and joined, and many waiting clients that are interrupted at once."""
import os
import socket
import statistics
import subprocess
from concurrent.futures import ThreadPoolExecutor
from decimal import ROUND_HALF_UP, Decimal

PORT = int(os.environ["PORT"])
BUFFER = 1_000_000
TOTAL = 1_050_000  # 700 holds of 15 s, with a sample every 0.01 s


class Client:
    def __init__(self):
        self.stream = socket.create_connection(("127.0.0.1", PORT), timeout=150).makefile("rwb")

    def line(self):
        return self.stream.readline().decode().rstrip("\n")

    def send(self, command):
        self.stream.write(f"{command}\n".encode())
        self.stream.flush()
        return self.line()

    def ask(self, command):
        verdict, *fields = self.send(command).split()
        assert verdict == "ok", fields
        return dict(field.split("=") for field in fields)


def read_from(number):
    """Reads the samples from `number` to the last, and returns how many were lost."""
    client, lost = Client(), 0
    while number < TOTAL:
        page = client.ask(f"samples {number} 1000")
        lost += int(page["lost"])
        number += int(page["lost"])
        assert page["count"] == "1000", page
        for _ in range(1000):
            sample = client.line().split()
            assert sample[0] == str(number) and sample[3] == f"{(number + 1) / 100:.2f}", sample
            number += 1
    return lost


def check_long_test(client):
    plan = "; ".join(["hold position for 15"] * 700)
    client.ask(f"run interval=0.01 {plan}".ljust(16384))
    status = client.ask("wait 120")
    assert (status["state"], status["samples"]) == ("idle", str(TOTAL)), status

    with ThreadPoolExecutor(100) as pool:
        losses = list(pool.map(read_from, [0] + [TOTAL - 2000] * 99))
    assert losses == [TOTAL - BUFFER] + [0] * 99, losses


def check_presets(client):
    for carton, ending, peak in [
        ("mailer", "collapse", 700),
        ("single-wall", "collapse", 3000),
        ("double-wall", "collapse", 6500),
        ("damp", "collapse", 1500),
        ("crate", "overload", 10_000),
    ]:
        for command in ["retract", "wait 30", f"carton {carton}", "run ramp position 50 at 12.7"]:
            client.ask(command)
        client.ask("wait 30")
        result = client.ask("result")
        assert result["ending"] == ending and abs(float(result["peak"]) / peak - 1) < 0.001, result


def check_slow_rise(client):
    """The force goes up by 0.001 N in a tick, so the gauge keeps as many readings as it ever can."""
    for command in ["retract", "wait 30", "reset", "carton single-wall slack=0 creep=0"]:
        client.ask(command)
    client.ask("run ramp force 200 at 0.1")
    assert client.ask("wait 120")["state"] == "idle"
    result = client.ask("result")
    assert (result["ending"], result["stiffness"]) == ("completed", "500.0"), result


def shown(force):
    return str(force.quantize(Decimal("0.001"), ROUND_HALF_UP))


def check_full_lots(client):
    """Fills every lot, crushes all of the last one, and works out its figures independently."""
    names = [f"{number:032}" for number in range(100, 0, -1)]
    client.ask("retract")
    client.ask("wait 30")
    for name in names[:-1]:
        for number in range(1, 101):
            assert client.ask(f"carton mailer lot={name}") == {"specimen": str(number)}

    lot, peaks = names[-1], []
    for number in range(100):
        client.ask(f"carton crate buckle=100 peak={9900 - number * 37 % 100 * 90} lot={lot}")
        for command in ["run ramp position 50 at 60", "wait 30", "retract", "wait 30"]:
            client.ask(command)
        peaks.append(Decimal(client.ask("result")["peak"]))

    for name in [lot, "another"]:
        assert client.send(f"carton mailer lot={name}").startswith("error no_room: ")
    assert client.ask("lots") == {"count": "100"} and [client.line() for _ in names] == names
    assert client.ask(f"specimens {lot}") == {"count": "100"}
    assert [Decimal(client.line().split()[3]) for _ in peaks] == peaks

    figures = {"mean": statistics.mean, "sd": statistics.stdev, "min": min, "max": max}
    report = {name: shown(figure(peaks)) for name, figure in figures.items()}
    assert client.ask(f"report {lot}") == {"collapsed": "100", **report}

    weight = Decimal("0.001") * Decimal("9.80665")
    above = min(peaks) // weight
    assert client.ask(f"stack {lot} mass=0.001 factor=1") == {
        "boxes": str(above + 1),
        "load": shown(above * weight),
        "weakest": str(peaks.index(min(peaks)) + 1),
    }

    for command in ["exclude {} 100", "include {} 100", "forget {}"]:
        for name in names:
            client.ask(command.format(name))
    assert client.ask("lots") == {"count": "0"}


def check_full_joins(client):
    """Fills every lot by joining, and then moves a crushed carton into the only room there is."""
    names = [f"{number:032}" for number in range(100)]
    for name in names:
        for number in range(1, 101):
            client.ask("carton mailer")
            assert client.ask(f"join {name}".ljust(16384)) == {"specimen": str(number)}

    for command in ["carton mailer", "run ramp position 50 at 12.7", "wait 30"]:
        client.ask(command)
    for name in [names[0], "another"]:
        assert client.send(f"join {name}").startswith("error no_room: ")

    client.ask(f"forget {names[0]}")
    assert client.ask("join another") == {"specimen": "1"}
    test = client.ask("result")["test"]
    assert client.ask("specimens another") == {"count": "1"}
    assert client.line() == f"1 collapsed {test} 699.975 6.999669"


def check_interrupted_waits(client):
    """Each client has more crushes queued behind its wait than the server reads ahead."""
    for halt in ["stop", "retract"]:
        test = client.ask("run interval=3600 hold position for 31536000")["test"]
        waiters = [Client() for _ in range(100)]
        for waiter in waiters:
            waiter.ask("status\nwait 600" + "\nrun ramp position 50 at 12.7" * 2500)

        client.ask(halt)
        for waiter in waiters:
            assert waiter.line().startswith("error interrupted: ") and waiter.stream.read() == b""
            waiter.stream.close()
        assert client.ask("wait 30")["state"] == "idle" and client.ask("result")["test"] == test


options = ["--listen", f"127.0.0.1:{PORT}", "--speed", "1000", "--buffer", str(BUFFER)]
server = subprocess.Popen([os.environ["PROGRAM"], *options], stdout=subprocess.PIPE)
try:
    assert server.stdout.readline().startswith(b"listening")
    check_long_test(Client())
    check_presets(Client())
    check_slow_rise(Client())
    check_full_lots(Client())
    check_full_joins(Client())
    check_interrupted_waits(Client())
finally:
    server.terminate()
assert server.wait(10) == 0
