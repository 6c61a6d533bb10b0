#!/usr/bin/env python3
"""Builds a program that uses the heap, and searches its real memory for what it should have wiped.

A test in Stet can't see this. An optimizer drops a wipe only if nothing reads the bytes afterward,
and a test has to read them.
"""
import os
import subprocess
import sys
import tempfile

# `fill` works the secret out as it runs, so that the program's own code doesn't contain it.
PROGRAM = """
TOP
import secretheap { Group, SecretHeap }
import tasks

fn fill(edit bytes: [u8]) {
  step = Env.args().size + 1
  for at in 0..bytes.size { bytes[at] = u8(65 + (at * step) % 7) }
}

fn use_heap() -> Size {
  var heap = SecretHeap(2)
  STEPS
  heap.locked_pages()
}

fn main() {
  Console.print("{use_heap()} locked")
  _ = tasks.sleep(60s)
}
"""
SECRET = b"ABCDEFG" * 3

ARRAY = "var typed = [u8(0); 2048]; fill(edit typed)"
LIST = "var typed = List.filled(2048, u8(0)); fill(edit typed)"
STORE = "code = heap.store(edit typed, Group(1))"
LISTS = f"{LIST}; var both = [typed, List.filled(2048, u8(0))]; fill(edit both[1])"
TOGETHER = "_ = heap.store_together(edit both, Group(1))"
WRITE = "code = heap.allocate(2048, Group(1)); heap.write(code, (edit bytes) => fill(edit bytes))"
EXPIRE = "heap.renew(code, 1us); _ = tasks.sleep(2ms); heap.sweep()"
NEIGHBOR = "_ = heap.allocate(8, Group(1))"
REFUSE = "heap.set_lock_limit(0); _ = heap.store(edit typed, Group(1)) catch _ { return 0 }"
REFUSE_BOTH = f"heap.set_lock_limit(0); {TOGETHER} catch _ {{ return 0 }}"

# Each has a name, its steps, and whether the secret should be found. The first shows that it can be.
# There's one for each kind of wipe, as a program of its own, since a lone call gets inlined.
CASES = [
    ("a value that was never freed", WRITE, True),
    ("an array that was stored", f"{ARRAY}; {STORE}; heap.free(code)", False),
    ("a list that was stored", f"{LIST}; {STORE}; heap.free(code)", False),
    ("lists that were stored together", f"{LISTS}; {TOGETHER}; _ = heap.free_all()", False),
    ("a freed value", f"{WRITE}; heap.free(code)", False),
    ("a value on a page still in use", f"{WRITE}; {NEIGHBOR}; heap.free(code)", False),
    ("a value that shrank", f"{WRITE}; heap.resize(code, 8)", False),
    ("a value that moved", f"{WRITE}; {NEIGHBOR}; heap.resize(code, 3000); heap.free(code)", False),
    ("a value that expired", f"{WRITE}; {NEIGHBOR}; {EXPIRE}", False),
    ("a value that was used up", WRITE.replace("Group(1)", "Group(1), uses: 1"), False),
    ("a group that was freed", f"{WRITE}; _ = heap.free_group(Group(1))", False),
    ("a list that was refused", f"{LIST}; {REFUSE}", True),
]

# README.md advises `must wipe memory` for what the heap doesn't wipe, so none of these may be found.
LEFT_TO_THE_PROGRAM = [
    ("a heap that was dropped", WRITE),
    ("an array that was refused", f"{ARRAY}; {REFUSE}"),
    ("a list that was refused", f"{LIST}; {REFUSE}"),
    ("lists that were refused together", f"{LISTS}; {REFUSE_BOTH}"),
]


def has_secret(pid):
    with open(f"/proc/{pid}/maps") as maps, open(f"/proc/{pid}/mem", "rb", 0) as memory:
        for line in maps:
            addresses, permissions = line.split()[:2]
            if not permissions.startswith("rw"):
                continue
            start, end = (int(address, 16) for address in addresses.split("-"))
            memory.seek(start)
            if SECRET in memory.read(end - start):
                return True
    return False


def leaves_secret(steps, top=""):
    with tempfile.TemporaryDirectory(dir="tmp") as folder:
        source, program = f"{folder}/leftovers.stet", f"{folder}/leftovers"
        with open(source, "w") as file:
            file.write(PROGRAM.replace("TOP", top).replace("STEPS", steps))
        subprocess.run(["stet", "build", source, "-o", program], check=True)
        with subprocess.Popen([program], stdout=subprocess.PIPE) as process:
            try:
                assert process.stdout.readline().endswith(b" locked\n")
                return has_secret(process.pid)
            finally:
                process.kill()


if not os.path.exists("/proc/self/mem"):
    with open(os.environ["SKIP_FILE"], "w") as file:
        file.write("this system has no /proc to read a program's memory from")
    sys.exit()

os.makedirs("tmp", exist_ok=True)
wrong = [name for name, steps, expected in CASES if leaves_secret(steps) != expected]
for name, steps in LEFT_TO_THE_PROGRAM:
    if leaves_secret(steps, top="must wipe memory"):
        wrong.append(f"{name} under `must wipe memory`")
sys.exit(f"Wrong about whether the secret is in memory: {', '.join(wrong)}" if wrong else 0)
