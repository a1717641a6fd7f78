#!/usr/bin/env python3
"""Prints the built site to PDF. A page test can't, since it never splits the page into sheets.

To draw more studies, give their number, as in `SITE=site/tmp/site test/real_pages.py 100`.
"""
import collections
import os
import random
import sys

sys.dont_write_bytecode = True
from paper.chromium import open_tab
from paper.pdf import read_runs

A4, LETTER = (8.27, 11.69), (8.5, 11)
STUDIES = int(sys.argv[1]) if sys.argv[1:] else 6
RESULT = "71% yield, 93% selectivity, some tar on the walls. Repeat with a slower ramp."


def study_of(sizes, name="S"):
    def factor(at, size):
        settings = [{"id": at * 10 + n, "name": f"{name}{at}{n}"} for n in range(size)]
        return {"id": at, "name": f"F{at}", "settings": settings}

    return {"title": "Sample", "factors": [factor(at + 1, size) for at, size in enumerate(sizes)]}


def set_reactor(tab, vials, *shared):
    tab.click("Add reactor")
    tab.type("Vials", vials)
    tab.click(*(f"Share {factor}" for factor in shared), "Save reactor")


def run_batches(tab, count):
    for batch in range(1, count + 1):
        tab.click("Start planned batch 1", f"Finish B{batch}", "Finish batch")


def printed(tab, paper, what):
    """Returns the pieces of text from the trial list on, once it has seen that none is covered."""
    runs = read_runs(tab.pdf(paper))
    hidden = [f"{run.text!r} on sheet {run.sheet}" for run in runs if run.is_hidden]
    assert not hidden, f"{what}: covered or cut off: {', '.join(hidden[:8])}"
    texts = [run.text.strip() for run in runs]
    return texts[texts.index("Trials") :]


def expect_in_order(texts, expected):
    rest = iter(texts)
    for text in expected:
        assert str(text) in rest, f"{text} is missing or out of place"


def skipped_trial_shows_above_the_batches(tab):
    tab.start()
    tab.click("Download CSV")
    set_reactor(tab, "4", "Temperature")
    tab.click("Skip trial 18")
    run_batches(tab, 5)
    for trial in [1, 2, 3, 4, 5, 9, 10, 11, 12, 13, 16, 17, 19, 20]:
        tab.type(f"Result of trial {trial}", RESULT)
    texts = printed(tab, A4, "the example on A4, with long results and trial 18 skipped")
    expect_in_order(texts, [*range(1, 18), 19, 20, "Skipped", 18, "Batches", "Planned 1", 6, 7, 8, 14])
    expect_in_order(texts, ["Batches", "Planned 2", 15])
    assert {"Pt", "Carbon", "140 °C", "Toluene"} <= set(texts[texts.index("Skipped") : texts.index("Batches")])


def last_batch_shows_below_a_hundred_rows(tab):
    tab.start(study_of([10, 10, 4, 4]))
    set_reactor(tab, "24")
    run_batches(tab, 4)
    texts = printed(tab, LETTER, "100 trials on Letter, with one batch left")
    expect_in_order(texts, [*range(1, 101), "Batches", "Planned 1", 97, 98, 99, 100])


def letters_in(texts):
    return collections.Counter("".join("".join(texts).split()))


def expect_printed_whole(tab, paper, what):
    """All of the list is above the heading of the batches, and all of the batches are below it."""
    texts = printed(tab, paper, what)
    tab.call("Emulation.setEmulatedMedia", media="print")
    trials, batches = (tab.run(f"document.querySelector('{it}').innerText") for it in [".trials", ".batches"])
    tab.call("Emulation.setEmulatedMedia", media="")
    at = texts.index("Batches")

    # The list's column headings may be repeated.
    assert letters_in(texts[:at]) >= letters_in([trials]), f"{what}: some of the list is missing"
    assert letters_in(texts[at:]) == letters_in([batches]), f"{what}: the batches aren't as they should be"


def any_study_prints_whole(tab):
    for seed in range(STUDIES):
        draw = random.Random(seed)
        sizes = draw.choice([[4, 4, 4], [6, 5, 4, 3], [10, 10, 4, 4], [5, 4, 3, 3, 2, 2], [10, 10, 10, 5]])

        # With long names, the list is laid out in another way.
        study = study_of(sizes, name="Activated carbon, washed with acid " if seed % 2 else "S")
        study["reactor"] = {"vials": draw.choice([2, 5, 24, 96]), "shared": draw.choice([[], [3]])}
        tab.start(study)
        run_batches(tab, 1)
        for _ in range(draw.randrange(4)):
            tab.run("document.querySelector('.skip')?.click()")

        # The longest of these results is taller than a sheet.
        for label in tab.run("[...document.querySelectorAll('textarea')].map(it => it.ariaLabel)")[:6]:
            tab.type(label, " ".join([RESULT] * draw.choice([1, 1, 2, 4, 30, 150])))
        tab.run("document.querySelector('.is-planned button')?.click()")
        paper = draw.choice([A4, LETTER, A4[::-1]])
        expect_printed_whole(tab, paper, f"seed {seed}, with {sizes} settings, on {paper} inches")


def a_notice_a_menu_or_a_dialog_covers_nothing(tab):
    for steps in [["Trial 1 completed", "Undo"], ["Study"], ["Add clause"], ["Trial 1 completed"] * 2]:
        tab.start()
        set_reactor(tab, "4")
        tab.click(*steps)
        expect_printed_whole(tab, A4, f"after {steps}")


def main():
    tests = [
        skipped_trial_shows_above_the_batches,
        last_batch_shows_below_a_hundred_rows,
        any_study_prints_whole,
        a_notice_a_menu_or_a_dialog_covers_nothing,
    ]
    failed = 0
    with open_tab(os.environ["SITE"]) as tab:
        for test in tests:
            try:
                test(tab)
            except AssertionError as problem:
                failed += 1
                print(f"{test.__name__}: {problem}")
    print(f"{failed} of {len(tests)} failed")
    return min(failed, 1)


if __name__ == "__main__":
    sys.exit(main())
