#!/usr/bin/env -S python3 -B
# Takes a large office's backlog through the built program over real HTTP: referrals, an amendment,
# notices, chasing, refers and a rebuild, with two kills on the way. Each step builds on the last,
# and checks all that the agencies have been sent so far.
import json
import os
import signal
import subprocess
import time
from collections import Counter
from datetime import date, datetime, timedelta
from pathlib import Path

from office import DEMO, PROGRAM, configure, read_log, run_once, start_services, worker_command

COUNT = int(os.environ.get("APPLICATIONS", 3000))
IDS = [f"DA-{number}" for number in range(COUNT)]


class Worker:
    """The running program. It's stopped by a signal at the end of its `with` block."""

    def __enter__(self):
        self.start()
        return self

    def __exit__(self, failure, *_):
        try:
            if failure is None:
                self.process.send_signal(signal.SIGTERM)
                assert self.process.wait(10) == 0
        finally:
            self.process.kill()

    def start(self):
        with open("log", "a") as log:
            self.process = subprocess.Popen(worker_command("--every", "200ms"), stderr=log)

    def kill_and_restart(self):
        self.process.kill()
        self.process.wait()
        self.start()

    def wait_until(self, what, condition):
        start = time.monotonic()
        while not condition():
            assert self.process.poll() is None, read_log()[-2000:]
            assert time.monotonic() - start < 120, f"timed out waiting for {what}"
            time.sleep(0.1)
        print(f"{what}: {time.monotonic() - start:.1f} s")

    def wait_for_messages(self, what, *news):
        """Each application brings each of `news`, which is a type, an agency and a revision."""
        owed.update((each, *message) for each in IDS for message in news)
        self.wait_until(what, lambda: len(services.messages) >= owed.total())
        check_messages()


def messages():
    with services.lock:
        return list(services.messages.values())


def check_messages():
    sent = Counter((each["application"], each["type"], each["agency"], each.get("revision"))
                   for each in messages())
    assert sent == owed, f"extra: {list(sent - owed)[:5]}, missing: {list(owed - sent)[:5]}"


def all_show(**statuses):
    with services.lock:
        return len(services.reports) == COUNT and all(
            {agency: review["status"] for agency, review in report["reviews"].items()} == statuses
            for report in services.reports.values())


def all_chased(agency, day):
    with services.lock:
        return all(report["reviews"][agency].get("chased_on") == day
                   for report in services.reports.values())


def noon_on(day):
    """In the demo's time zone, to within an hour."""
    return datetime.fromisoformat(f"{day}T01:00:00+00:00")


def today():
    return services.last_time.date().isoformat()


def lodge(revision, exits):
    for each in IDS:
        parts = {"exits": exits, "access": "a", "drains": "a", "ponds": "a", "trees": "a"}
        services.add("register", application=each, type="plans", revision=revision, parts=parts)


def decide(application, agency, revision, verdict):
    services.add("exchange", application=application, agency=agency, revision=revision,
                 type="decision", verdict=verdict)


# The steps, in order.

def refer_the_backlog_through_a_kill(worker):
    worker.wait_until("the first referrals", lambda: len(services.messages) > COUNT // 2)
    worker.kill_and_restart()

    worker.wait_until("all referred", lambda: all_show(fire="in_review", roads="in_review",
                                                       water="in_review"))
    worker.wait_for_messages("all told their deadlines",
                             ("referral", "fire", 1), ("referral", "roads", 1),
                             ("referral", "water", 1), ("due", "fire", 1), ("due", "water", 1))


def amend_and_approve_the_older_plans(worker):
    lodge(2, exits="b")
    for each in IDS:
        decide(each, "fire", 1, "approved")
        decide(each, "roads", 1, "approved")

    worker.wait_until("amended", lambda: all_show(fire="in_review", roads="approved",
                                                  water="in_review"))
    worker.wait_for_messages("referred again", ("referral", "fire", 2), ("due", "fire", 2))


def send_responses_and_answers_astray(worker):
    """Nothing of water's counts, and no answer matches a question."""
    for each in IDS:
        decide(each, "water", 1, "conditional")
        decide(each, "water", 2, "approved")
        services.add("register", application=each, type="answer", agency="fire", question=0, text="")

    notice = ("not_counted", "water", 1)
    worker.wait_for_messages("told", notice, notice, ("answer", "fire", None))
    assert len({each["response"] for each in messages() if each["type"] == "not_counted"}) == 2 * COUNT
    worker.wait_until("logged", lambda: read_log().count("matches no question") == COUNT)


def remind_fire_on_its_last_day(worker):
    with services.lock:
        last_day = services.reports[IDS[0]]["reviews"]["fire"]["due_on"]
        services.last_time = noon_on(last_day)

    worker.wait_for_messages("reminded", ("reminder", "fire", 2))
    worker.wait_until("shown as reminded", lambda: all_chased("fire", last_day))


def chase_the_overdue_through_a_kill(worker):
    with services.lock:
        services.last_time += timedelta(days=60)
    worker.wait_until("the first overdue warnings", lambda: len(services.messages) > owed.total())
    worker.kill_and_restart()

    worker.wait_for_messages("chased", ("overdue", "fire", 2), ("overdue", "water", 1))
    worker.wait_until("overdue", lambda: all_show(fire="overdue", roads="approved", water="overdue")
                      and all_chased("fire", today()) and all_chased("water", today()))


def refer_to_a_new_agency():
    """Each application is referred to it first with a typo, and then twice over."""
    config["agencies"]["parks"] = {"days": 5, "parts": ["ponds"]}
    configure(config)
    for each in IDS:
        services.add("register", application=each, type="refer", agancy="parks")
    for each in IDS + IDS:
        services.add("register", application=each, type="refer", agency="parks")

    with Worker() as worker:
        worker.wait_for_messages("referred by hand", ("referral", "parks", 2))
        worker.wait_until("shown as referred", lambda: all_show(
            fire="overdue", roads="approved", water="overdue", parks="in_review"))
    check_messages()


def print_the_status():
    status = subprocess.check_output([PROGRAM, "status", "--data", "data"], text=True)
    assert status.count("fire overdue") == COUNT and "waiting to be sent: 0" in status
    assert status.count(f", chased {today()})") == 2 * COUNT
    assert status.count("; not referred: trees") == COUNT


def lose_the_docket_and_rebuild_only_when_asked():
    Path("data/docket").unlink()
    services.reports.clear()
    assert run_once(timeout=240) == 1 and not Path("data/docket").exists()
    assert not services.reports
    check_messages()

    start = time.monotonic()
    assert run_once("--rebuild", timeout=240) == 0
    assert all_show(fire="overdue", roads="approved", water="overdue", parks="in_review")
    print(f"rebuilt: {time.monotonic() - start:.1f} s")


services = start_services()
services.last_time = noon_on(date.today() + timedelta(days=2))  # So no day ends partway through.
owed = Counter()  # The messages that the steps so far should have brought.
config = json.loads((DEMO / "config.json").read_text())
configure(config)
lodge(1, exits="a")

with Worker() as worker:
    refer_the_backlog_through_a_kill(worker)
    amend_and_approve_the_older_plans(worker)
    send_responses_and_answers_astray(worker)
    remind_fire_on_its_last_day(worker)
    chase_the_overdue_through_a_kill(worker)

refer_to_a_new_agency()
print_the_status()
lose_the_docket_and_rebuild_only_when_asked()
