#!/usr/bin/env python3
"""Prints the built site to PDF. A page test can't, since it never splits the page into sheets."""
import os
import sys

sys.dont_write_bytecode = True
from paper.chromium import open_tab
from paper.pdf import read_runs

A4, LETTER = (8.27, 11.69), (8.5, 11)
RESULT = "71% yield, 93% selectivity, some tar on the walls. Repeat with a slower ramp."


def study_of(sizes, name="S"):
    def factor(at, size):
        settings = [{"id": at * 10 + n, "name": f"{name}{at}{n}"} for n in range(size)]
        return {"id": at, "name": f"F{at}", "settings": settings}

    return {"title": "Sample", "factors": [factor(at + 1, size) for at, size in enumerate(sizes)]}


def run_batches(tab, count):
    for batch in range(1, count + 1):
        tab.click("Start planned batch 1", f"Finish B{batch}", "Finish batch")


def printed(tab, paper):
    """Returns the pieces of text from the trial list on, once it has seen that none is covered."""
    runs = read_runs(tab.pdf(paper))
    hidden = [f"{run.text!r} on sheet {run.sheet}" for run in runs if run.is_hidden]
    assert not hidden, f"covered or cut off: {', '.join(hidden[:8])}"
    texts = [run.text.strip() for run in runs]
    return texts[texts.index("Trials") :]


def expect_in_order(texts, expected):
    rest = iter(texts)
    for text in expected:
        assert str(text) in rest, f"{text} is missing or out of place"


def skipped_trial_shows_above_the_batches(tab):
    tab.start()
    tab.click("Download CSV", "Add reactor")
    tab.type("Vials", "4")
    tab.click("Share Temperature", "Save reactor", "Skip trial 18")
    run_batches(tab, 5)
    for trial in [1, 2, 3, 4, 5, 9, 10, 11, 12, 13, 16, 17, 19, 20]:
        tab.type(f"Result of trial {trial}", RESULT)
    texts = printed(tab, A4)
    expect_in_order(texts, [*range(1, 18), 19, 20, "Skipped", 18, "Batches", "Planned 1", 6, 7, 8, 14])
    expect_in_order(texts, ["Batches", "Planned 2", 15])
    assert {"Pt", "Carbon", "140 °C", "Toluene"} <= set(texts[texts.index("Skipped") : texts.index("Batches")])


def last_batch_shows_below_a_hundred_rows(tab):
    tab.start(study_of([10, 10, 4, 4]))
    tab.click("Add reactor")
    tab.type("Vials", "24")
    tab.click("Save reactor")
    run_batches(tab, 4)
    expect_in_order(printed(tab, LETTER), [*range(1, 101), "Batches", "Planned 1", 97, 98, 99, 100])


def main():
    tests = [skipped_trial_shows_above_the_batches, last_batch_shows_below_a_hundred_rows]
    failed = 0
    with open_tab(os.environ["SITE"]) as tab:
        for test in tests:
            try:
                test(tab)
            except AssertionError as problem:
                failed += 1
                print(f"{test.__name__}: {problem}")
    print(f"{failed} of {len(tests)} failed")
    return min(failed, 1)


if __name__ == "__main__":
    sys.exit(main())
