"""Reads back the text of a PDF that Chromium wrote, and finds what can't be seen.

It leaves out text in a nested drawing, which is the pair map's turned labels and faded clauses.
"""
import dataclasses
import re
import zlib


@dataclasses.dataclass
class Run:
    """Some text on one line, with the middle of each letter. y goes up the sheet."""

    sheet: int
    text: str = ""
    points: list = dataclasses.field(default_factory=list)
    is_hidden: bool = False


def read_runs(pdf):
    """Returns the runs from the top of the first sheet to the foot of the last."""
    objects = dict(re.findall(r"(\d+) 0 obj\n(.*?)\nendobj", pdf.decode("latin-1"), re.S))
    sheets = [body for body in objects.values() if body.startswith("<</Type /Page\n")]
    runs = [run for at, sheet in enumerate(sheets) for run in runs_on(at + 1, sheet, objects)]
    return sorted(runs, key=lambda run: (run.sheet, -run.points[0][1]))


def linked(body, key, objects):
    return objects[re.search(rf"/{key} \[?(\d+) 0 R", body)[1]]


def stream_of(body):
    head, stream = body.removesuffix("\nendstream").split("stream\n", 1)
    return zlib.decompress(stream.encode("latin-1")).decode() if "/FlateDecode" in head else stream


def letters_of(font, objects):
    """Returns the letter that each of a font's codes stands for."""
    letters = {}
    for line in stream_of(linked(font, "ToUnicode", objects)).split("endcodespacerange")[1].split("\n"):
        match re.findall(r"<(\w+)>", line):
            case [code, letter]:
                letters[int(code, 16)] = bytes.fromhex(letter).decode("utf-16-be")
            case [first, last, letter]:
                for step in range(int(last, 16) - int(first, 16) + 1):
                    letters[int(first, 16) + step] = chr(int(letter, 16) + step)
    return letters


def runs_on(number, sheet, objects):
    fonts = {name: letters_of(objects[at], objects) for name, at in re.findall(r"(/F\d+) (\d+) 0 R", sheet)}
    matrix, clips, saved, path, args, runs = (1, 0, 0, 1, 0, 0), [], [], [], [], []

    def cover(box):
        for earlier in runs:
            if box[1] <= earlier.points[0][1] <= box[3]:
                earlier.is_hidden |= any(is_within([box, *clips], point) for point in earlier.points)

    for word in re.sub(r"<<.*?>>", "", stream_of(linked(sheet, "Contents", objects)), flags=re.S).split():
        if not word[0].isalpha():
            args.append(word if word[0] in "/<[]" or word[-1] == "]" else float(word))
            continue
        match word:
            case "q":
                saved.append((matrix, clips))
            case "Q":
                matrix, clips = saved.pop()
            case "cm":
                matrix = product(args, matrix)
            case "m" | "l" | "c":
                path.append(placed(matrix, *args[-2:]))
            case "re":
                x, y, width, height = args
                path += [placed(matrix, x, y), placed(matrix, x + width, y + height)]
            case "W" | "W*":
                clips = clips + [box_of(path)]
            case "f":
                cover(box_of(path))
                path = []
            case "n" | "S" | "f*":
                path = []
            case "BT":
                run = Run(number)
            case "Tf":
                letters, size = fonts[args[0]], args[1]
            case "Tm":
                pen = product(args, matrix)
            case "Td":
                pen = product((1, 0, 0, 1, *args), pen)
            case "Tj":
                run.text += "".join(letters[int(code, 16)] for code in re.findall(r"\w{4}", args[0]))
                run.points.append(placed(pen, size * 0.1, size * 0.3))
            case "ET" if run.text.strip():
                run.is_hidden = not all(is_within(clips, point) for point in run.points)
                (left, y, right, _), reach = box_of(run.points), size * abs(pen[3]) * 0.6
                cover((left, y - reach, right + reach / 4, y + reach))
                runs.append(run)
        args = []
    return runs


def product(first, then):
    a, b, c, d, x, y = first
    turn = (*then[:4], 0, 0)
    return (*placed(turn, a, b), *placed(turn, c, d), *placed(then, x, y))


def placed(matrix, x, y):
    a, b, c, d, e, f = matrix
    return (a * x + c * y + e, b * x + d * y + f)


def box_of(points):
    xs, ys = zip(*points)
    return (min(xs), min(ys), max(xs), max(ys))


def is_within(boxes, point):
    x, y = point
    return all(left <= x <= right and foot <= y <= top for left, foot, right, top in boxes)
