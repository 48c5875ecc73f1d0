"""Runs cases side by side, each in a window of its own on a comparison that's slow to search."""
import concurrent.futures
import random
import shutil

from comparisons import write_slow
from window import Window


def run_case(number, case, arguments):
    folder = f"case-{number}"
    shutil.copytree("slow", folder)
    with Window(folder) as window:
        case(window, *arguments)


def run_cases(*cases):
    """Each case is a function that takes a window, followed by its other arguments."""
    random.seed(1)
    write_slow("slow")
    with concurrent.futures.ProcessPoolExecutor(2) as pool:
        runs = [pool.submit(run_case, number, case, rest) for number, (case, *rest) in enumerate(cases)]
    failed = [f"{case[0].__name__}{case[1:]}: {run.exception()!r}" for case, run in zip(cases, runs) if run.exception()]
    assert not failed, "\n".join(failed)
