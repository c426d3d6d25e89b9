"""What the scripts share. Each runs the built program, $PROGRAM, in an empty folder."""
import collections, contextlib, json, os, pathlib, struct, subprocess, time, zlib

SAMPLE = (pathlib.Path(__file__).parent / "pictures/sample.png").read_bytes()
LARGEST = 256 << 20  # the most bytes that a picture may have


def png(label, padding=0):
    chunk = b"tEXtTitle\0" + label.encode() + b" " * padding
    framed = struct.pack(">I", len(chunk) - 4) + chunk + struct.pack(">I", zlib.crc32(chunk))
    return SAMPLE[:33] + framed + SAMPLE[33:]


def largest_png():
    return png("", LARGEST - len(png("")))


def write(path, contents):
    path = pathlib.Path(path)
    path.parent.mkdir(parents=True, exist_ok=True)
    path.write_bytes(contents if isinstance(contents, bytes) else contents.encode())


def put_pair(folder, name, picture, share=1, dishes=(), **more):
    write(f"{folder}/{name}.png", picture)
    write(f"{folder}/{name}.json", json.dumps({"share": share, "dishes": list(dishes), **more}))


def put_largest_and_too_large():
    put_pair("slides", "largest", largest_png())
    put_pair("slides", "too-large", b"")
    os.truncate("slides/too-large.png", LARGEST + 1)


@contextlib.contextmanager
def kiosk(turn):
    options = ["--slides", "slides", "--sold-out", "sold-out.txt", "--state", "state"]
    with open("kiosk.log", "a") as log:
        process = subprocess.Popen([os.environ["PROGRAM"], *options, "--turn", turn], stderr=log)
    try:
        yield process
    finally:
        process.kill()
        process.wait()


def stderr():
    """Returns all that the script's kiosks have said."""
    return pathlib.Path("kiosk.log").read_text()


def showing():
    try:
        return json.loads(pathlib.Path("state/now.json").read_text())
    except FileNotFoundError:
        return None


def on_screen():
    now = showing()
    return now and now["slide"]


def played():
    """Returns the log's whole lines."""
    log = pathlib.Path("state/played.jsonl")
    return [json.loads(line) for line in log.read_text().split("\n")[:-1]] if log.exists() else []


def assert_adds_up(turns):
    """Checks that each turn is there once, and that each slide's total is the sum of its turns."""
    totals = collections.Counter()
    for number, turn in enumerate(turns, 1):
        totals[turn["slide"]] += turn["ms"]
        assert (turn["turn"], turn["total_ms"]) == (number, totals[turn["slide"]])


def wait_for(condition, seconds=60):
    deadline = time.monotonic() + seconds
    while not condition():
        assert time.monotonic() < deadline, stderr()[-2000:]
        time.sleep(0.01)


def next_turns(count):
    """Returns this many turns that all began after the call."""
    first = len(played()) + 2
    wait_for(lambda: len(played()) >= first + count)
    return played()[first:first + count]
