# Helpers for timing work, and for keeping some going in the background.
import threading
import time
from collections import namedtuple
from concurrent.futures import ThreadPoolExecutor
from contextlib import contextmanager

Timed = namedtuple("Timed", ["result", "seconds"])


def timed(f, *args, **options):
    began = time.monotonic()
    result = f(*args, **options)
    return Timed(result, time.monotonic() - began)


@contextmanager
def repeating(work, workers=1, pause=0):
    """Has each worker call `work(worker)` again and again, until the block ends. That then raises any
    failure of theirs. Gives a list, which collects the seconds that each call took."""
    done, times = threading.Event(), []

    def repeat(worker):
        while True:
            times.append(timed(work, worker).seconds)
            if done.wait(pause):
                return

    with ThreadPoolExecutor(workers) as pool:
        running = [pool.submit(repeat, worker) for worker in range(workers)]
        try:
            yield times
        finally:
            done.set()
    for worker in running:
        worker.result()
