#!/usr/bin/env python3
# Runs the built program, $PROGRAM, on a large office's backlog over real HTTP, and kills it partway.
import json
import os
import signal
import subprocess
import sys
import time
from collections import Counter
from datetime import date, datetime, timedelta
from pathlib import Path

DEMO = Path(__file__).resolve().parent.parent / "demo"
sys.path.insert(0, str(DEMO))
sys.dont_write_bytecode = True
from services import Services


def noon_on(day):
    """In the demo's time zone, to within an hour."""
    return datetime.fromisoformat(f"{day}T01:00:00+00:00")


COUNT = int(os.environ.get("APPLICATIONS", 3000))
PROGRAM, URL = os.environ["PROGRAM"], os.environ["URL"]
os.environ.update(REGISTER_URL=f"{URL}/register", REGISTER_TOKEN="a",
                  EXCHANGE_URL=f"{URL}/exchange", EXCHANGE_TOKEN="b")
services = Services(int(os.environ["PORT"]))
services.last_time = noon_on(date.today() + timedelta(days=2))  # So no day ends partway through.
services.handle_error = lambda *_: None  # The kill breaks connections.
ids = [f"DA-{number}" for number in range(COUNT)]
workers = []
config = json.loads((DEMO / "config.json").read_text())


def start_worker():
    Path("config.json").write_text(json.dumps(config))
    command = [PROGRAM, "run", "--config", "config.json", "--data", "data", "--every", "200ms"]
    with open("log", "a") as log:
        workers.append(subprocess.Popen(command, stderr=log))
    return workers[-1]


def wait_until(what, condition):
    start = time.monotonic()
    while not condition():
        assert workers[-1].poll() is None, Path("log").read_text()[-2000:]
        assert time.monotonic() - start < 120, f"timed out waiting for {what}"
        time.sleep(0.1)
    print(f"{what}: {time.monotonic() - start:.1f} s")


def all_show(**statuses):
    with services.lock:
        return len(services.reports) == COUNT and all(
            {agency: review["status"] for agency, review in report["reviews"].items()} == statuses
            for report in services.reports.values())


def sent(kind, *fields):
    with services.lock:
        return Counter(tuple(each[field] for field in fields)
                       for each in services.messages.values() if each["type"] == kind)


def all_chased(agency, day):
    with services.lock:
        return all(report["reviews"][agency].get("chased_on") == day
                   for report in services.reports.values())


def lodge(revision, exits):
    for each in ids:
        parts = {"exits": exits, "access": "a", "drains": "a", "ponds": "a", "trees": "a"}
        services.add("register", application=each, type="plans", revision=revision, parts=parts)


try:
    lodge(1, exits="a")
    worker = start_worker()
    wait_until("the first referrals", lambda: len(services.messages) > COUNT // 2)
    worker.kill()
    worker.wait()

    worker = start_worker()
    wait_until("all referred", lambda: all_show(fire="in_review", roads="in_review", water="in_review"))
    wait_until("all told their deadlines", lambda: sum(sent("due").values()) == 2 * COUNT)

    lodge(2, exits="b")
    for each in ids:
        for agency in ["fire", "roads"]:
            services.add("exchange", application=each, agency=agency, revision=1,
                         type="decision", verdict="approved")
    wait_until("amended", lambda: all_show(fire="in_review", roads="approved", water="in_review"))

    # Nothing of water's counts, and no answer matches a question.
    for each in ids:
        for revision, verdict in [(1, "conditional"), (2, "approved")]:
            services.add("exchange", application=each, agency="water", revision=revision,
                         type="decision", verdict=verdict)
        services.add("register", application=each, type="answer", agency="fire", question=0, text="")
    wait_until("told", lambda: len(services.messages) == 10 * COUNT
               and Path("log").read_text().count("matches no question") == COUNT)

    with services.lock:
        last_day = services.reports[ids[0]]["reviews"]["fire"]["due_on"]
        services.last_time = noon_on(last_day)
    wait_until("reminded", lambda: all_chased("fire", last_day))

    with services.lock:
        services.last_time += timedelta(days=60)
        today = services.last_time.date().isoformat()
    wait_until("the first overdue notices", lambda: sent("overdue"))
    worker.kill()
    worker.wait()

    worker = start_worker()
    wait_until("overdue", lambda: all_show(fire="overdue", roads="approved", water="overdue")
               and all_chased("fire", today) and all_chased("water", today))

    worker.send_signal(signal.SIGTERM)
    assert worker.wait(10) == 0

    # The office adds an agency, and refers everything to it, first with a typo and then twice over.
    config["agencies"]["parks"] = {"days": 5, "parts": ["ponds"]}
    for each in ids:
        services.add("register", application=each, type="refer", agancy="parks")
    for each in ids + ids:
        services.add("register", application=each, type="refer", agency="parks")
    worker = start_worker()
    wait_until("referred by hand", lambda: all_show(fire="overdue", roads="approved", water="overdue",
                                                    parks="in_review"))

    worker.send_signal(signal.SIGTERM)
    assert worker.wait(10) == 0
finally:
    for worker in workers:
        worker.kill()


referrals = sent("referral", "application", "agency", "revision")
assert len(referrals) == 5 * COUNT and set(referrals.values()) == {1}
assert sent("not_counted", "agency", "revision") == {("water", 1): 2 * COUNT}
assert len(sent("not_counted", "response")) == 2 * COUNT

assert sent("due", "agency", "revision") == {("fire", 1): COUNT, ("fire", 2): COUNT, ("water", 1): COUNT}
assert sent("reminder", "agency", "revision") == {("fire", 2): COUNT}
assert sent("overdue", "agency", "revision") == {("fire", 2): COUNT, ("water", 1): COUNT}
assert len(services.messages) == 14 * COUNT

status = subprocess.check_output([PROGRAM, "status", "--data", "data"], text=True)
assert status.count("fire overdue") == COUNT and "waiting to be sent: 0" in status
assert status.count(f", chased {today})") == 2 * COUNT
assert status.count("; not referred: trees") == COUNT


def run_once(*options):
    start = time.monotonic()
    command = [PROGRAM, "run", "--config", "config.json", "--data", "data", "--once", *options]
    exit_code = subprocess.run(command, stderr=subprocess.DEVNULL, timeout=240).returncode
    print(f"{' '.join(command[6:])}: {time.monotonic() - start:.1f} s")
    return exit_code


# The docket is lost, and is only rebuilt when the office asks.
Path("data/docket").unlink()
services.reports.clear()
assert run_once() == 1 and not Path("data/docket").exists()
assert not services.reports and len(services.messages) == 14 * COUNT
assert run_once("--rebuild") == 0
assert all_show(fire="overdue", roads="approved", water="overdue", parks="in_review")
