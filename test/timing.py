"""Prints how long things take, for the scripts beside this."""
import contextlib
import time


def report(label, seconds):
    print(f"{label}: {1000 * seconds:.0f} ms")


@contextlib.contextmanager
def stopwatch(label):
    start = time.monotonic()
    yield
    report(label, time.monotonic() - start)


def timed(who, export, **arguments):
    with stopwatch(export):
        return who.call(export, **arguments)


def within(most_seconds, who, export, **arguments):
    """Fails if a query is too slow. It takes the best of three, in case the machine was busy."""
    times = []
    for _ in range(3):
        start = time.monotonic()
        answer = who.call(export, **arguments)
        times.append(time.monotonic() - start)
    report(export, min(times))
    assert min(times) < most_seconds, f"{export} took {min(times):.1f} s"
    return answer
