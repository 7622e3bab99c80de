#!/usr/bin/env python3
"""Checks that a style sheet has a rule for each class that a view names, which the compiler doesn't."""
import pathlib
import re
import urllib.request

from built_server import URL, Person, eventually, running

VIEWS = pathlib.Path(__file__).resolve().parent.parent / "site" / "src"

# These need no rule, since they're only there for tests to find an element by.
ONLY_FOR_TESTS = {"line", "record", "respond", "want"}


def classes_named(view):
    """Reads class="a b", cell_class: "a", class={if … { "a" } else { "b" }} and class.a={…}."""
    values = re.findall(r'class(?:=|: )("[^"]*"|\{.*\})', view)
    words = " ".join(re.findall(r'"([^"]*)"', " ".join(values))).split()
    written_out = {word for word in words if "{" not in word}
    return written_out | set(re.findall(r"\bclass\.([\w-]+)=", view))


def classes_styled(selectors):
    return set(re.findall(r"\.([a-z][\w-]*)", " ".join(selectors)))


def selectors_in(sheet):
    return re.findall(r"([^{};]+)\{", re.sub(r"/\*.*?\*/", "", sheet, flags=re.S))


def classes_for_every_view():
    """The built page has style.css and Stet's own rules. It marks those that are for one file's views."""
    request = urllib.request.Request(URL, headers={"accept": "text/html"})
    with Person().opener.open(request, timeout=60) as reply:
        [sheet] = re.findall(r"<style[^>]*>(.*?)</style>", reply.read().decode(), flags=re.S)
    return classes_styled(selector for selector in selectors_in(sheet) if "[data-css-" not in selector)


with running():
    shared = eventually(classes_for_every_view)

named, unstyled = set(), []
for view in sorted(VIEWS.rglob("*.stet")):
    own_sheet = view.with_suffix(".css")
    own = classes_styled(selectors_in(own_sheet.read_text())) if own_sheet.exists() else set()
    classes = classes_named(view.read_text())
    named |= classes
    unstyled += [f"{name} in {view.name}" for name in sorted(classes - shared - own - ONLY_FOR_TESTS)]

assert not unstyled, f"no rule styles {', '.join(unstyled)}"
assert ONLY_FOR_TESTS <= named, f"no view names {ONLY_FOR_TESTS - named}"
