#!/usr/bin/env python3
"""Restores from a container that has an unreadable sector, which ptrace simulates. As on a disk, a
read that begins before the sector comes up short, and one that begins in it fails.
"""
import ctypes
import errno
import os
import platform
import random
import signal
import subprocess
import sys

PROGRAM = os.environ["PROGRAM"]
MEBIBYTE = 1 << 20
CONTAINER, BAD_START, BAD_END = "s/containers/00000001", 3 << 19, (3 << 19) + 4096

# These are for Linux on x86-64.
TRACE_ME, GET_REGISTERS, SET_REGISTERS, NEXT_CALL, SET_OPTIONS = 0, 12, 13, 24, 0x4200
MARK_CALLS, FOLLOW_THREADS, KILL_ON_EXIT, ALL_THREADS = 1, 8, 1 << 20, 1 << 30
OFFSET, RESULT, DESCRIPTOR, CALL = 7, 10, 14, 15
READS = (17, 295, 327)  # pread64, preadv and preadv2
UNTRACEABLE = 99

ptrace = ctypes.CDLL(None).ptrace
ptrace.argtypes = [ctypes.c_long, ctypes.c_long, ctypes.c_void_p, ctypes.c_void_p]


def skip():
    print("skipped, since this machine can't simulate a bad sector")
    sys.exit()


def spoil_read(thread):
    """If a read of a container has just ended, returns its result, as changed by the sector."""
    registers = (ctypes.c_longlong * 27)()
    ptrace(GET_REGISTERS, thread, 0, registers)
    if registers[CALL] not in READS or registers[RESULT] <= 0:
        return None
    path = os.readlink(f"/proc/{thread}/fd/{registers[DESCRIPTOR]}")
    start, end = registers[OFFSET], registers[OFFSET] + registers[RESULT]
    if path.endswith(CONTAINER) and start < BAD_END and end > BAD_START:
        registers[RESULT] = BAD_START - start if start < BAD_START else -errno.EIO
        ptrace(SET_REGISTERS, thread, 0, registers)
    return registers[RESULT] if "/s/containers/" in path else None


def restore(*arguments):
    """Returns the exit code, and the result of each read. What it prints goes to stdout and stderr."""
    child = os.fork()
    if child == 0:
        for descriptor, name in ((1, "stdout"), (2, "stderr")):
            os.dup2(os.open(name, os.O_WRONLY | os.O_CREAT | os.O_TRUNC), descriptor)
        if ptrace(TRACE_ME, 0, 0, 0) == 0:
            os.execv(PROGRAM, [PROGRAM, "restore", "s", *arguments])
        os._exit(UNTRACEABLE)

    if not os.WIFSTOPPED(os.waitpid(child, 0)[1]):
        skip()
    ptrace(SET_OPTIONS, child, 0, MARK_CALLS | FOLLOW_THREADS | KILL_ON_EXIT)
    ptrace(NEXT_CALL, child, 0, 0)
    results = []
    while True:
        thread, status = os.waitpid(-1, ALL_THREADS)
        if os.WIFSTOPPED(status):
            cause = os.WSTOPSIG(status)
            is_call = cause == signal.SIGTRAP | 0x80
            if is_call and (result := spoil_read(thread)) is not None:
                results.append(result)
            is_ours = is_call or cause in (signal.SIGTRAP, signal.SIGSTOP)
            ptrace(NEXT_CALL, thread, 0, 0 if is_ours else cause)
        elif thread == child:
            return os.waitstatus_to_exitcode(status), results


def contents(name):
    with open(name, "rb") as file:
        return file.read()


def check_restores(expected, out, *options):
    code, results = restore("two", *options)
    assert code == 0 and contents(out) == expected, (options, code, contents("stderr"))

    lines = (line.rsplit(None, 1) for line in contents("stderr").decode().splitlines())
    cost = {label: int(number.replace(",", "")) for label, number in lines}
    given = [result for result in results if result > 0]
    assert cost["bytes read"] == sum(given), (options, cost, sum(given))

    # A read that fails partway is two calls, of which one gives bytes.
    assert len(given) <= cost["container reads"] <= len(results), (options, cost, len(results))


def main():
    if (platform.system(), platform.machine()) != ("Linux", "x86_64"):
        skip()

    one = random.Random(1).randbytes(3 * MEBIBYTE)
    two = one[:MEBIBYTE] + one[-MEBIBYTE:]
    subprocess.run([PROGRAM, "init", "s"], check=True)
    for name, data in (("one", one), ("two", two)):
        subprocess.run([PROGRAM, "backup", "s", name], input=data, capture_output=True, check=True)

    for window in ("64M", "1500K", "1"):
        check_restores(two, "stdout", "--window", window)
        check_restores(two, "out", "--window", window, "-o", "out")
        os.truncate("out", 500_000)
        check_restores(two, "out", "--window", window, "-o", "out", "--resume")

    written = set()
    for window in ("64M", "1"):
        code, _ = restore("one", "--window", window)
        assert code == 1 and CONTAINER.encode() in contents("stderr"), (code, contents("stderr"))
        written.add(contents("stdout"))

    # The chunk that has the sector begins less than the largest chunk's size before it.
    (prefix,) = written
    assert one.startswith(prefix) and BAD_START - 65536 < len(prefix) <= BAD_START, len(prefix)


main()
