"""Runs the built program, $PROGRAM, for the scripts in this folder. Each starts in an empty folder."""
import os
import subprocess
import time

# A command that takes longer than this has hung.
TIME_LIMIT_SECONDS = 100


def spawn(command):
    pipe = subprocess.PIPE
    return subprocess.Popen(command, stdin=pipe, stdout=pipe, stderr=pipe, text=True)


def start(*arguments):
    """Starts a command, for `finish` or `output`. It stops by itself even if the script dies."""
    return spawn(["timeout", str(TIME_LIMIT_SECONDS), os.environ["PROGRAM"], *arguments])


def finish(process, picture=""):
    stdout, stderr = process.communicate(picture)
    return subprocess.CompletedProcess(process.args, process.returncode, stdout, stderr)


def output(process, picture=""):
    """Waits for a command that has to succeed, and returns what it printed."""
    done = finish(process, picture)
    assert done.returncode == 0, done
    return done.stdout.strip()


def plate(*arguments, picture=""):
    """Runs a command that has to succeed, with the picture as its input."""
    return output(start(*arguments), picture)


def run(*arguments, kill_after=None):
    """Runs a command that may fail. If it's killed, its exit code is negative."""
    if kill_after is None:
        return finish(start(*arguments))
    process = spawn([os.environ["PROGRAM"], *arguments])
    time.sleep(kill_after)
    process.kill()
    return finish(process)


def submitting(name, outline, height=10, alloy="Ti64", due="2027-03-15"):
    return ["submit", name, outline, f"--height={height}", f"--alloy={alloy}", f"--due={due}"]
