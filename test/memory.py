#!/usr/bin/env python3
"""A closed screen's pixels are given back, which only the browser's processes show."""
import glob
import os
import sys

sys.dont_write_bytecode = True
from support.chromium import Tab, becomes_true, skip

# Meghpara's chart takes about 150 MB while it's open.
SLACK_MEGABYTES = 90


def megabytes(tab):
    """This leaves out files, whose share depends on what other browsers are running."""
    tab.call("HeapProfiler.collectGarbage")
    family, total = [tab.process.pid], 0
    for pid in family:
        try:
            for path in glob.glob(f"/proc/{pid}/task/*/children"):
                family += map(int, open(path).read().split())
            total += sum(int(line.split()[1]) for line in open(f"/proc/{pid}/smaps_rollup")
                         if line.startswith(("Pss_Anon:", "Pss_Shmem:")))
        except (FileNotFoundError, ProcessLookupError):
            pass  # That thread or process has just ended.
    return total // 1024


def expect_given_back(tab, before, what):
    is_back = becomes_true(30, lambda: megabytes(tab) < before + SLACK_MEGABYTES)
    print(f"{what}: from {before} MB to {megabytes(tab)} MB")
    assert is_back, f"{what} kept memory"


def press(tab, key, bringing):
    tab.press(key)
    tab.wait_for(bringing)


if not os.path.exists("/proc/self/smaps_rollup"):
    skip("this system doesn't say how much memory a process has")

with Tab("?village=meghpara&river=12", 1280, 800) as tab:
    tab.evaluate("document.querySelector('.menu').requestSubmit()")
    tab.wait_for(".hud")
    press(tab, "Escape", "[aria-label=Paused]")
    before = megabytes(tab)

    for _ in range(3):
        press(tab, "c", ".chart canvas")
        press(tab, "Escape", "[aria-label=Paused]")
    expect_given_back(tab, before, "Three looks from the pause")

    press(tab, "Escape", "main:not(:has(dialog))")
    for _ in range(5):
        press(tab, "c", ".chart canvas")
        press(tab, "Escape", "[aria-label=Paused]")
        press(tab, "Escape", "main:not(:has(dialog))")
    expect_given_back(tab, before, "Five more from the river")
