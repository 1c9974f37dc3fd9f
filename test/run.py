#!/usr/bin/env python3
"""Types into the built program, $PROGRAM, on a pseudo-terminal, and checks what it saves."""
import fcntl
import os
import pathlib
import pty
import random
import select
import struct
import subprocess
import termios
import time


def tidy(css, outline, keys, max_seconds=60, out=None):
    """Returns the sheet, or the file `out`, as it is after these keys, the last of which quits."""
    for name, text in [("site.css", css), ("page.txt", outline)]:
        with open(name, "w", newline="") as file:
            file.write(text)

    keyboard, terminal = pty.openpty()
    fcntl.ioctl(terminal, termios.TIOCSWINSZ, struct.pack("4H", 24, 80, 0, 0))
    command = [os.environ["PROGRAM"], "site.css", "page.txt"] + (["-o", out] if out else [])
    started = time.monotonic()
    program = subprocess.Popen(command, stdin=terminal, stdout=terminal)
    os.close(terminal)

    def read():
        assert select.select([keyboard], [], [], 60)[0], "the program stopped answering"
        try:
            return os.read(keyboard, 65536)
        except OSError:
            return b""  # On Linux, this is how a read says that the terminal was closed.

    try:
        screen = b""
        while b"help" not in screen:
            output = read()
            assert output, "the program ended before it drew anything"
            screen += output

        loaded = time.monotonic()
        os.write(keyboard, keys.encode())
        while read():
            pass
        assert program.wait() == 0
    finally:
        program.kill()
        os.close(keyboard)

    seconds = time.monotonic() - loaded
    print(f"loaded in {loaded - started:.2f} s, and {keys!r} took {seconds:.2f} s")
    assert seconds < max_seconds
    with open(out or "site.css", newline="") as file:
        return file.read()


def test_readme_example():
    samples = pathlib.Path(__file__).resolve().parent.parent / "samples"
    css, outline = (samples / "site.css").read_text(), (samples / "page.txt").read_text("utf-8")
    saved = tidy(css, outline, "jjjj]m\r\x1b[27usq", out="tidy.css")

    merged = ".note { color: gray; margin: 1em 0; font-style: italic; }"
    assert f"{merged}\n\n/* Added for the allergy notice. */\n.warning" in saved, saved
    assert saved.count(".note") == 1


def test_small_sheet():
    note, warning = ".note { color: gray }", ".warning { color: red }"
    wall = "a[href]  {color:blue}"
    lines = [note, "h1 { top: 0 }", warning, "h1 { left: 0 }", wall, ""]

    # The note goes as far down as it can, and no further. Then the two h1 rules are merged.
    saved = tidy("\r\n".join(lines), "h1\np.note.warning\n", "]Jm\rsq")
    assert saved == "\r\n".join(["h1 { top: 0; left: 0; }", note, warning, wall, ""]), saved


def test_large_sheet():
    """5,000 rules and 1,000 samples, with no unknown rule to cut a search short."""
    rng = random.Random(1)
    tags = ["div", "p", "a", "li", "span"]
    outline, depth = "", -1
    for _ in range(1000):
        depth = rng.randint(0, min(depth + 1, 8))
        outline += f"{' ' * depth}{rng.choice(tags)}.c{rng.randrange(800)}\n"

    lines = []
    for number in range(5000):
        if number % 250 == 0:
            lines.append(f"/* == Part {number // 250} == */")
        name = f".c{rng.randrange(1500)}"
        selector = rng.choice([name, f"{name} {rng.choice(tags)}"] * 20 + [rng.choice(tags)])
        names = rng.sample(["margin", "padding", "top", "width", "border", "font-size"], 3)
        lines.append(f"{selector} {{ {'; '.join(f'{n}: {rng.randrange(9)}px' for n in names)} }}")

    css = "\n".join(lines)
    assert tidy(css, outline, "sq") == css
    assert tidy(css, outline, "zjjjjjjjjjjq") == css
    moved = tidy(css, outline, "j]g\r[jjjjjjjjjjJsq")
    assert moved != css and sorted(moved.split("\n")) == sorted(lines)

    # One merge is made, which leaves the list open, and then Ctrl-[ in full closes it.
    assert tidy(css, outline, "jm\r\x1b[27usq").count("{") == 4999


def test_speed_with_states():
    """2,000 rules, a fifth with states, and 300 samples up to 12 deep. A key may take a second."""
    rng = random.Random(1)
    tags = ["div", "p", "a", "li", "span"]
    states = [":hover", ":active", ":focus", ":link", ":visited"]
    properties = ["margin", "padding", "top", "width", "border", "font-size"]
    outline = "".join(f"{' ' * (n % 12)}{rng.choice(tags)}.c{rng.randrange(40)}\n" for n in range(300))

    lines = []
    for number in range(2000):
        if number % 500 == 0:
            lines.append(f"/* == Part {number // 500} == */")
        parts = [rng.choice([f".c{rng.randrange(40)}", rng.choice(tags), "*"]) for _ in range(2)]
        if number % 5 == 0:
            parts = [part + rng.choice(states) for part in parts]
        body = "; ".join(f"{name}: {rng.randrange(9)}px" for name in rng.sample(properties, 3))
        lines.append(f"{' '.join(parts)} {{ {body} }}")

    # The last rule hides every tie, so nothing cuts a search short.
    lines.append(f"* {{ {'; '.join(f'{name}: 0 !important' for name in properties)} }}")

    def after(keys):
        return tidy("\n".join(lines), outline, keys + "sq", max_seconds=len(keys)).split("\n")

    assert after("j]") == lines[:1] + lines[2:] + lines[1:2]
    assert after("jk]") == lines[501:] + lines[:501]


def test_sorting_speed():
    """O may take two seconds on 2,000 rules and 300 samples. Each rule has ten commented lines."""
    rng = random.Random(1)
    tags = ["div", "p", "a", "li", "span"]
    properties = "margin padding top left width height border font-size opacity z-index".split()
    outline = "".join(f"{' ' * (n % 12)}{rng.choice(tags)}.c{rng.randrange(40)}\n" for n in range(300))

    css, expected = "", ""
    for number in range(2000):
        head = f"/* == Part {number // 500} == */\n" if number % 500 == 0 else ""
        head += f".c{rng.randrange(40)}{':hover' if number % 5 == 0 else ''} {rng.choice(tags)}"
        body = [f"  {name}: {rng.randrange(9)}px; /* {name} */\n" for name in rng.sample(properties, 10)]
        css += f"{head} {{\n{''.join(body)}}}\n"
        expected += f"{head} {{\n{''.join(sorted(body))}}}\n"

    assert tidy(css, outline, "Osq", max_seconds=2) == expected
    assert tidy(css, outline, "OOuq") == css


def test_long_reasons_and_comments():
    """Reasons that hold two megabytes, and merges of 5,000 commented declarations with CR line ends."""
    css = "".join(f"p {{ background: url(data:{letter * 1_000_000}) }}\n" for letter in "ab")
    assert tidy(css, "p\n", "JjKwqm\x1b[27usq", max_seconds=10) == css

    def body(*notes):
        return "".join(f"  --v{n}: 0;{''.join(f' /* {x}{n} */' for x in notes)}\r" for n in range(5000))

    for second, both in [("p", "p"), ("a", "p, a")]:
        css = f"p {{\r{body('a')}}}\r{second} {{\r{body('b')}}}\r"
        assert tidy(css, "p\r", "m\rsq", max_seconds=10) == f"{both} {{\r{body('a', 'b')}}}\r"


test_readme_example()
test_small_sheet()
test_large_sheet()
test_speed_with_states()
test_sorting_speed()
test_long_reasons_and_comments()
