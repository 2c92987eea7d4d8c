#!/usr/bin/env python3
"""Runs the built server at its largest sizes: top speed, the longest line, a million samples in
the buffer, full pages, many readers at once, and a rise that fills the stiffness gauge."""
import os
import socket
import subprocess
from concurrent.futures import ThreadPoolExecutor

PORT = int(os.environ["PORT"])
BUFFER = 1_000_000
TOTAL = 1_050_000  # 700 holds of 15 s, with a sample every 0.01 s


class Client:
    def __init__(self):
        self.stream = socket.create_connection(("127.0.0.1", PORT), timeout=150).makefile("rwb")

    def line(self):
        return self.stream.readline().decode().rstrip("\n")

    def ask(self, command):
        self.stream.write(f"{command}\n".encode())
        self.stream.flush()
        verdict, *fields = self.line().split()
        assert verdict == "ok", fields
        return dict(field.split("=") for field in fields)


def read_from(number):
    """Reads the samples from `number` to the last, and returns how many were lost."""
    client, lost = Client(), 0
    while number < TOTAL:
        page = client.ask(f"samples {number} 1000")
        lost += int(page["lost"])
        number += int(page["lost"])
        assert page["count"] == "1000", page
        for _ in range(1000):
            sample = client.line().split()
            assert sample[0] == str(number) and sample[3] == f"{(number + 1) / 100:.2f}", sample
            number += 1
    return lost


def check_long_test(client):
    plan = "; ".join(["hold position for 15"] * 700)
    client.ask(f"run interval=0.01 {plan}".ljust(16384))
    status = client.ask("wait 120")
    assert (status["state"], status["samples"]) == ("idle", str(TOTAL)), status

    with ThreadPoolExecutor(100) as pool:
        losses = list(pool.map(read_from, [0] + [TOTAL - 2000] * 99))
    assert losses == [TOTAL - BUFFER] + [0] * 99, losses


def check_presets(client):
    for carton, ending, peak in [
        ("mailer", "collapse", 700),
        ("single-wall", "collapse", 3000),
        ("double-wall", "collapse", 6500),
        ("damp", "collapse", 1500),
        ("crate", "overload", 10_000),
    ]:
        for command in ["retract", "wait 30", f"carton {carton}", "run ramp position 50 at 12.7"]:
            client.ask(command)
        client.ask("wait 30")
        result = client.ask("result")
        assert result["ending"] == ending and abs(float(result["peak"]) / peak - 1) < 0.001, result


def check_slow_rise(client):
    """The force goes up by 0.001 N in a tick, so the gauge keeps as many readings as it ever can."""
    for command in ["retract", "wait 30", "reset", "carton single-wall slack=0 creep=0"]:
        client.ask(command)
    client.ask("run ramp force 200 at 0.1")
    assert client.ask("wait 120")["state"] == "idle"
    result = client.ask("result")
    assert (result["ending"], result["stiffness"]) == ("completed", "500.0"), result


options = ["--listen", f"127.0.0.1:{PORT}", "--speed", "1000", "--buffer", str(BUFFER)]
server = subprocess.Popen([os.environ["PROGRAM"], *options], stdout=subprocess.PIPE)
try:
    assert server.stdout.readline().startswith(b"listening")
    check_long_test(Client())
    check_presets(Client())
    check_slow_rise(Client())
finally:
    server.terminate()
assert server.wait(10) == 0
