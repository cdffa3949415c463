#!/usr/bin/env python3
"""Runs the built relay at its largest sizes. The test runner sets PROGRAM and PORT."""
import os
import random
import resource
import socket
import subprocess
import time

PROGRAM, PORT = os.environ["PROGRAM"], int(os.environ["PORT"])
QUESTIONS, POINTS, CROWD, TEXT_SIZE = 20, 100, 2000, 1000
COMMAND = [PROGRAM, "--listen", f"127.0.0.1:{PORT}", "--questions", "questions.txt",
           "--round-seconds", "1", "--joins-per-hour", "10000"]


def longest_text(label):
    return (f"{label} " + "word " * 200)[:TEXT_SIZE - 1] + "."


class Reader:
    def __init__(self):
        self.socket = socket.create_connection(("127.0.0.1", PORT), timeout=60)
        self.input = self.socket.makefile(encoding="utf-8")

    def send(self, *lines):
        self.socket.sendall("".join(line + "\r\n" for line in lines).encode())

    def until(self, prefix):
        """Returns the lines up to and including the first that starts with `prefix`."""
        lines = []
        while not lines or not lines[-1].startswith(prefix):
            lines.append(self.input.readline())
            assert lines[-1] and not lines[-1].startswith("ERR"), (prefix, lines[-2:])
        return lines

    def ask(self, line, prefix):
        self.send(line)
        return self.until(prefix)

    def join(self, answers):
        self.send("START", *answers)
        return self.until("CODE")[-1].split()[1]

    def record(self):
        return [line for line in self.until("NEXT") if line.startswith("|")]

    def hang_up(self):
        self.input.close()
        self.socket.close()


def start():
    global server
    server = subprocess.Popen(COMMAND, stdout=subprocess.PIPE)
    assert server.stdout.readline().startswith(b"listening"), "the relay didn't start"


def largest_debate_survives_a_kill():
    author, listener = Reader(), Reader()
    codes = [author.join(["YES"] * QUESTIONS), listener.join(["NO"] + ["YES"] * (QUESTIONS - 1))]
    author.until("PAIRED")
    for number in range(1, POINTS + 1):
        author.send(f"{'POINT' if number == 1 else f'REBUT {number - 1}'} {longest_text(number)}")
        listener.until(f"POINT {number} ")
        for letter in "abc":
            listener.send(f"SAYBACK {longest_text(letter)}")
            author.until(f"SUMMARY {number}{letter} ")
            if letter != "c":
                author.send(f"CLARIFY {longest_text(letter)}")
                listener.until(f"CLARIFIED {number} ")
        author.send(f"ACCEPT {number}c")
        listener.until(f"UNDERSTOOD {number} ")
        author, listener = listener, author
    author.ask("END", "DRAFT 1 ")
    draft = author.record()
    assert draft[-1] == "| 100 points: 0 conceded, 100 disputed, 0 never understood.\n"
    author.ask("APPROVE 1", "APPROVED")

    server.kill()
    server.wait()
    start()
    listener = Reader()
    replay = listener.ask(f"RESUME {codes[1]}", "DRAFT 1 ")
    assert sum(line.startswith("SUMMARY") for line in replay) == 3 * POINTS
    assert listener.record() == draft
    listener.ask("APPROVE 1", "PUBLISHED 1 ")
    editor = Reader()
    editor.ask("READ 1", "RECORD 1 ")
    assert editor.record() == draft


def crowd_is_paired_by_the_rule():
    """Half agree on everything, which is the slowest line to search, until the rest join."""
    rng = random.Random(1)
    alike = ["YES"] * QUESTIONS
    sheets = [alike] * (CROWD // 2)
    sheets += [["YES!", "NO"] + rng.choices(["YES", "NO!", "SKIP"], k=QUESTIONS - 2)
               for _ in range(CROWD // 2)]
    readers = []
    for sheet in sheets:
        readers.append(Reader())
        readers[-1].join(sheet)

    # The longest wait goes first, so each of the first half gets one of the second.
    sides = []
    for reader, sheet in zip(readers, sheets):
        question = int(reader.until("PAIRED")[-1].split()[1])
        side = reader.until("SIDE")[-1].split()[1].rstrip(".").upper()
        common = [line for line in reader.until("NEXT") if line.startswith("COMMON")]
        assert sheet[question].rstrip("!") == side and common
        for line in common:
            assert f"Both say {sheet[int(line.split()[1])].rstrip('!').lower()}," in line
        sides.append((question, side))
    assert all(sides.count((q, "YES")) == sides.count((q, "NO")) for q in range(QUESTIONS))
    for reader in readers:
        reader.hang_up()


def web_page_runs_no_command():
    browser = Reader()
    browser.send("POST / HTTP/1.1", "Host: relay", "", "START")
    assert "ASK" not in browser.input.read()


def bad_questions_are_refused():
    with open("one.txt", "w") as file:
        file.write("Only one?\n")
    result = subprocess.run(COMMAND[:4] + ["one.txt"], capture_output=True, timeout=60)
    assert result.returncode == 2 and b"2 to 20 questions" in result.stderr, result


_, most_files = resource.getrlimit(resource.RLIMIT_NOFILE)
resource.setrlimit(resource.RLIMIT_NOFILE, (min(most_files, 8192), most_files))
with open("questions.txt", "w") as file:
    file.write("\n".join(longest_text(number) for number in range(QUESTIONS)))

bad_questions_are_refused()
start()
try:
    for check in [largest_debate_survives_a_kill, crowd_is_paired_by_the_rule, web_page_runs_no_command]:
        began = time.monotonic()
        check()
        print(f"{check.__name__}: {time.monotonic() - began:.1f} s")
    server.terminate()
    assert server.wait(20) == 0, "the relay didn't stop cleanly"
finally:
    server.kill()
