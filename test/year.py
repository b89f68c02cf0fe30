#!/usr/bin/env python3
"""Backs up a slowly changing image for 365 nights, with a cap and without, and compares the two.
Then it forgets all but the last month, and prunes.

Every size is the program's default divided by SCALE, which is 64 unless it's given as an argument.
Any further arguments are the caps to try.
"""
import hashlib
import os
import random
import subprocess
import sys
from concurrent.futures import ThreadPoolExecutor

SCALE = int(sys.argv[1]) if len(sys.argv) > 1 else 64
IMAGE, CHUNK, CONTAINER, STRETCH, WINDOW = (
    size // SCALE for size in (128 << 20, 8 << 10, 4 << 20, 20 << 20, 64 << 20)
)
NIGHTS, KEPT_NIGHTS = 365, 30
UNCAPPED = 1_000_000
CAPS = {f"cap-{cap}": int(cap) for cap in (sys.argv[2:] or [32]) + [UNCAPPED]}


def run(*arguments):
    command = [os.environ["PROGRAM"], *map(str, arguments)]
    result = subprocess.run(command, capture_output=True, stdin=subprocess.DEVNULL)
    assert result.returncode == 0, (arguments, result.stderr)
    return result


def in_parallel(work, items):
    with ThreadPoolExecutor(4) as pool:
        list(pool.map(work, items))


def figures(report):
    lines = (line.rsplit(None, 1) for line in report.decode().splitlines())
    return {label: int(number.replace(",", "")) for label, number in lines}


def edit(image, rng):
    """Replaces a few short runs by runs of other lengths, which shifts all that follows them."""
    for _ in range(20):
        at = rng.randrange(len(image))
        image[at : at + rng.randrange(2 * CHUNK)] = rng.randbytes(rng.randrange(2 * CHUNK))


def back_up(store, night):
    run("backup", store, night, "image", "--cap", CAPS[store], "--stretch-size", STRETCH)


def back_up_year():
    """Returns each night's SHA-256."""
    for store in CAPS:
        run("init", store, "--chunk-size", CHUNK, "--container-size", CONTAINER)

    rng = random.Random(1)
    image, digests = bytearray(rng.randbytes(IMAGE)), []
    for night in range(NIGHTS):
        edit(image, rng)
        digests.append(hashlib.sha256(image).digest())
        with open("image", "wb") as file:
            file.write(image)
        in_parallel(lambda store: back_up(store, night), CAPS)

    return digests


def containers_by_stretch(store, night):
    """Returns the numbers of old and of new containers that each stretch refers to."""
    rows = run("show", store, night).stdout.decode().replace(",", "").splitlines()[3:]
    return [tuple(map(int, row.split()[2:])) for row in rows]


def check_night(store, night, digest):
    result = run("restore", store, night, "--window", WINDOW)
    assert hashlib.sha256(result.stdout).digest() == digest, (store, night)

    # With a window as large as a stretch, no stretch reads a container twice.
    stretches = containers_by_stretch(store, night)
    assert figures(result.stderr)["container reads"] <= sum(map(sum, stretches)), (store, night)
    assert all(old <= CAPS[store] for old, _ in stretches), (store, night)


def kernel_counts():
    """Returns the bytes read and the calls to read them, of this process and its ended children."""
    with open("/proc/self/io") as file:
        counts = dict(line.split(": ") for line in file)
    return int(counts["rchar"]), int(counts["syscr"])


def check_cost_is_true(store, night):
    def measure(*arguments):
        before = kernel_counts()
        result = run(*arguments)
        return result, [now - then for now, then in zip(kernel_counts(), before)]

    # `show` reads all that a restore does but the containers. The margins are for their reports.
    _, (base_bytes, base_calls) = measure("show", store, night)
    result, (all_bytes, all_calls) = measure("restore", store, night, "-o", "/dev/null")
    cost = figures(result.stderr)
    assert abs(all_bytes - base_bytes - cost["bytes read"]) < 1000, (all_bytes, base_bytes, cost)
    assert abs(all_calls - base_calls - cost["container reads"]) < 5, (all_calls, base_calls, cost)


def container_bytes(store):
    return sum(entry.stat().st_size for entry in os.scandir(f"{store}/containers"))


def check_pruning(store, digests):
    def observe(night):
        result = run("restore", store, night, "--window", WINDOW)
        assert hashlib.sha256(result.stdout).digest() == digests[night], (store, night)
        return run("show", store, night).stdout, figures(result.stderr)

    kept = range(NIGHTS - KEPT_NIGHTS, NIGHTS)
    before, size_before = [observe(night) for night in kept], container_bytes(store)
    forgotten = run("forget", store, "--keep-last", KEPT_NIGHTS).stdout.split()
    assert list(map(int, forgotten)) == list(range(kept[0])), forgotten

    done = figures(run("prune", store).stdout)
    print(f"{store}: {container_bytes(store):,} bytes after a prune: {done}")
    assert done["containers rewritten"] > 0, done
    assert container_bytes(store) <= size_before - done["bytes freed"], done
    for night, (shown_before, cost_before) in zip(kept, before):
        shown, cost = observe(night)
        assert shown == shown_before, (store, night)
        assert cost["containers opened"] == cost_before["containers opened"], (store, night)
        extra_reads = cost["container reads"] - cost_before["container reads"]
        assert extra_reads <= min(done["containers rewritten"], cost["containers opened"])

    if os.path.exists("/proc/self/io"):
        check_cost_is_true(store, kept[-1])


def main():
    digests = back_up_year()
    last = NIGHTS - 1
    reads = {}
    for store in CAPS:
        in_parallel(lambda night: check_night(store, night, digests[night]), range(NIGHTS))
        if os.path.exists("/proc/self/io"):
            check_cost_is_true(store, last)

        cost = figures(run("restore", store, last, "--window", WINDOW, "-o", "/dev/null").stderr)
        stored = container_bytes(store)
        print(f"{store}: {stored:,} bytes in containers; the last night's restore: {cost}")
        assert stored < NIGHTS * IMAGE / 10
        reads[store] = cost["container reads"]
        check_pruning(store, digests)

    uncapped_reads = reads.pop(f"cap-{UNCAPPED}")
    assert all(count * 4 < uncapped_reads for count in reads.values()), (reads, uncapped_reads)


main()
