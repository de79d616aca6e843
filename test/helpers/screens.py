"""Shows each of the page's screens in turn."""
from helpers.chromium import first_visit
from helpers.saves import fill_storage, load_earlier_save, played, store_earlier_save


def aim(tab):
    tab.wait_for("Where will it come out?")


def mark(tab):
    """Marks so far out that the verdict has its longest words."""
    aim(tab)
    for _ in range(2):
        tab.press("ArrowLeft", shift=True)
    tab.press("Enter")
    tab.wait_until("/Your mark was|Marked/.test(document.body.innerText)")


def warm_up(tab):
    aim(tab)
    yield "the warm-up"
    mark(tab)
    yield "the warm-up's answer"


def damaged_save(tab):
    load_earlier_save(tab, "damaged")
    tab.wait_for("couldn't be read")
    aim(tab)
    yield "the notice of a damaged save"


def ordinary_kick(tab):
    load_earlier_save(tab, [played([0] * 7)])
    tab.wait_for("Kick 8 of 18")
    aim(tab)
    yield "an ordinary kick"
    mark(tab)
    yield "a kick's answer"


def blind_kick(tab):
    load_earlier_save(tab, [played([0] * 7, "blind")])
    tab.wait_for("Kick 8 of 18")
    aim(tab)
    yield "a blind kick"


def full_storage(tab):
    load_earlier_save(tab, [played([0] * 7)])
    tab.wait_for("Kick 8 of 18")
    fill_storage(tab)
    mark(tab)
    tab.wait_for("1 mark isn't saved")
    yield "the warning of an unsaved mark"

    # A tab doesn't hear of its own write, so it finds this one as it marks.
    tab.press("Enter")
    tab.wait_for("Kick 9 of 18")
    tab.evaluate("delete localStorage.filler")
    store_earlier_save(tab, [played([0] * 8)])
    fill_storage(tab)
    mark(tab)
    tab.wait_for("was dropped")
    tab.wait_for("1 mark isn't saved")
    yield "that warning and the notice of a dropped mark"


def results(tab):
    load_earlier_save(tab, [played([900, -900, -900] * 6, "blind")] * 10 + [played([0] * 18)])
    tab.wait_for("is real")
    yield "the ending's question"

    # The ending ignores an answer that comes too soon.
    tab.wait_until("document.querySelector('.asking button')?.click(), !!document.querySelector('.inset')")
    yield "the ending's answer"


def dialog(tab):
    load_earlier_save(tab, [played([0] * 7)])
    tab.wait_for("Start over")
    tab.click("Start over")
    tab.wait_for("Erase")
    yield "the dialog"


KICKS = [warm_up, damaged_save, ordinary_kick, blind_kick, full_storage]
ALL = KICKS + [results, dialog]


def screens(visits):
    """Yields a tab and the name of what it shows. Each visit has a browser of its own."""
    for visit in visits:
        with first_visit() as tab:
            for name in visit(tab):
                yield tab, name
