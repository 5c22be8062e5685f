"""What the Python scripts share."""
import os
import subprocess
import time

PROGRAM = os.environ["PROGRAM"]


def nogaps(*arguments, check=False, timeout=60):
    """Runs the built program to its end. With `check`, it has to exit with 0."""
    command = [PROGRAM, *map(str, arguments)]
    result = subprocess.run(command, capture_output=True, text=True, timeout=timeout)
    assert result.returncode == 0 or not check, result
    return result


def wait_for(condition):
    deadline = time.monotonic() + 60
    while not condition():
        assert time.monotonic() < deadline, "it took over a minute"
        time.sleep(0.05)
