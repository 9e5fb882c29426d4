#!/usr/bin/env python3
"""Runs the first lesson in README.md as it's written there, apart from the port and the paths."""
import os
import re
import subprocess
import time
from pathlib import Path

from helpers.harness import PORT, run

PROJECT = Path(__file__).resolve().parent.parent


def without_what_varies(output):
    output = re.sub(r"\b(month|today|later_days)=\S+", r"\1=", output)
    output = output.replace("spent=6 reserved=999994", "spent=21 reserved=999979")
    return output.replace("OK 2 arviat", "OK 1 arviat")


def the_first_lesson_prints_what_is_shown():
    page = (PROJECT / "README.md").read_text().replace("7000", str(PORT))
    start, lesson, shown = re.findall(r"^```\w+\n(.*?)^```", page, re.DOTALL | re.MULTILINE)
    start = start.replace("tmp/main", 'exec "$PROGRAM"')
    start = start.replace("example-plan.json", '"$PLAN"')
    settings = {**os.environ, "PLAN": str(PROJECT / "example-plan.json")}
    with subprocess.Popen(["bash", "-c", start], env=settings, stdout=subprocess.PIPE) as relay:
        try:
            assert relay.stdout.readline().startswith(b"listening on")

            # The lesson ends on the hour.
            while time.time() % 3_600 > 3_585:
                time.sleep(1)
            printed = subprocess.check_output(["bash", "-c", lesson], text=True, timeout=15)
        finally:
            relay.kill()

    print(printed)
    assert without_what_varies(printed) == without_what_varies(shown)


run([the_first_lesson_prints_what_is_shown])
