"""Runs an x86-64 program an instruction at a time, on the real processor.

Usage: single_step.py LOG PROGRAM [ARGUMENT...]

Writes three things to LOG: a checksum of every address that the program ran, read or wrote, the
number of instructions, and how many of those used AVX-512. The program has to be statically linked
and have one thread. If this machine doesn't let one process trace another, it exits with 77.
"""

import ctypes
import os
import re
import signal
import subprocess
import sys
import zlib

TRACE_ME, SINGLE_STEP, GET_REGISTERS = 0, 9, 12
NO_RANDOM_ADDRESSES = 0x40000
CANNOT_TRACE = 77

# In the order in which the kernel returns them.
REGISTERS = "r15 r14 r13 r12 rbp rbx r11 r10 r9 r8 rax rcx rdx rsi rdi _ rip _ _ rsp".split()
RIP, RSP = REGISTERS.index("rip"), REGISTERS.index("rsp")

libc = ctypes.CDLL(None)
libc.ptrace.argtypes = [ctypes.c_long, ctypes.c_long, ctypes.c_void_p, ctypes.c_void_p]


def output_of(*command):
    return subprocess.run(command, check=True, capture_output=True, text=True).stdout


def disassemble(program):
    listing = output_of("objdump", "--disassemble", "--no-show-raw-insn", "-Mintel", program)
    lines = re.findall(r"^ *([0-9a-f]+):\t([^#\n]*)", listing, re.MULTILINE)
    return {int(address, 16): text for address, text in lines}


def address_registers(instruction):
    """Returns the registers that decide which memory an instruction touches."""
    if re.search(r"\b(lea|nop)\b", instruction):
        return []

    names = re.findall(r"\b[a-z]\w+", " ".join(re.findall(r"\[(.*?)\]", instruction)))
    if names and ("{k" in instruction or "maskmov" in instruction or set(names) - set(REGISTERS)):
        sys.exit(f"a mask or a vector decides what this touches: {instruction}")

    return [REGISTERS.index(name) for name in names]


def start(command):
    child = os.fork()
    if child == 0:
        if libc.personality(NO_RANDOM_ADDRESSES) < 0 or libc.ptrace(TRACE_ME, 0, None, None) < 0:
            os._exit(CANNOT_TRACE)
        os.execv(command[0], command)

    if not os.WIFSTOPPED(os.waitpid(child, 0)[1]):
        sys.exit(CANNOT_TRACE)

    return child


def main(log, *command):
    instructions = disassemble(command[0])
    entry = int(re.search(r"start address (\w+)", output_of("objdump", "-f", command[0]))[1], 16)
    child = start(command)

    registers = (ctypes.c_uint64 * 27)()
    libc.ptrace(GET_REGISTERS, child, None, registers)
    base = registers[RIP] - entry
    used_by, checksum, count, wide_count = {}, 0, 0, 0
    while True:
        libc.ptrace(GET_REGISTERS, child, None, registers)
        address = registers[RIP] - base
        if address not in used_by:
            used_by[address] = [RIP, RSP] + address_registers(instructions[address])

        checksum = zlib.crc32(repr([registers[at] for at in used_by[address]]).encode(), checksum)
        count += 1
        wide_count += "zmm" in instructions[address]

        libc.ptrace(SINGLE_STEP, child, None, None)
        status = os.waitpid(child, 0)[1]
        if not os.WIFSTOPPED(status):
            break
        if os.WSTOPSIG(status) != signal.SIGTRAP:
            os.kill(child, signal.SIGKILL)
            sys.exit(f"the program got signal {os.WSTOPSIG(status)}")

    with open(log, "w") as file:
        print(checksum, count, wide_count, file=file)

    sys.exit(os.waitstatus_to_exitcode(status))


main(*sys.argv[1:])
