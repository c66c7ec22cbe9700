"""What the scripts share: the stand-in services, and the command that runs the built program."""
import json
import os
import subprocess
import sys
from pathlib import Path

DEMO = Path(__file__).resolve().parent.parent / "demo"
sys.path.insert(0, str(DEMO))
from services import Handler, Services

PROGRAM = os.environ["PROGRAM"]


def start_services(handler=Handler):
    """Serves the register and the exchange, and points the program at them."""
    url = os.environ["URL"]
    os.environ.update(REGISTER_URL=f"{url}/register", REGISTER_TOKEN="a",
                      EXCHANGE_URL=f"{url}/exchange", EXCHANGE_TOKEN="b")
    services = Services(int(os.environ["PORT"]))
    services.RequestHandlerClass = handler
    services.handle_error = lambda *_: None  # The worker may hang up, or be killed, during a call.
    return services


def configure(config):
    Path("config.json").write_text(json.dumps(config))


def worker_command(*options, data="data"):
    return [PROGRAM, "run", "--config", "config.json", "--data", data, *options]


def run_once(*options, data="data", timeout):
    """Returns the exit code. The log is added to the file `log`."""
    with open("log", "a") as log:
        command = worker_command("--once", *options, data=data)
        return subprocess.run(command, stderr=log, timeout=timeout).returncode


def read_log():
    return Path("log").read_text()
