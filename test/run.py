#!/usr/bin/env python3
"""Runs the built relay at its largest sizes. The test runner sets PROGRAM and PORT."""
import os
import random
import resource
import socket
import subprocess
import time

PROGRAM, PORT = os.environ["PROGRAM"], int(os.environ["PORT"])
QUESTIONS, POINTS, REWORDINGS, CROWD, HOLDS, TEXT_SIZE = 20, 100, 3, 2000, 1000, 1000
COMMAND = [PROGRAM, "--listen", f"127.0.0.1:{PORT}", "--questions", "questions.txt",
           "--joins-per-hour", "10000"]


def longest_text(label):
    return (f"{label} " + "word " * 200)[:TEXT_SIZE - 1] + "."


class Reader:
    def __init__(self, address="127.0.0.1"):
        self.socket = socket.create_connection(("127.0.0.1", PORT), 60, (address, 0))
        self.input = self.socket.makefile(encoding="utf-8")

    def send(self, *lines):
        self.socket.sendall("".join(line + "\r\n" for line in lines).encode())

    def until(self, prefix):
        """Returns the lines up to and including the first that starts with `prefix`."""
        lines = []
        while not lines or not lines[-1].startswith(prefix):
            lines.append(self.input.readline())
            assert lines[-1] and not lines[-1].startswith("ERR"), (prefix, lines[-2:])
        return lines

    def ask(self, line, prefix):
        self.send(line)
        return self.until(prefix)

    def refusal(self, line):
        """Sends a line, and returns the reason that it's refused for."""
        self.send(line)
        return next(line for line in self.input if line.startswith("ERR")).split()[1]

    def join(self, answers):
        self.send("START", *answers)
        return self.until("CODE")[-1].split()[1]

    def record(self):
        return [line for line in self.until("NEXT") if line.startswith("|")]

    def hang_up(self):
        self.input.close()
        self.socket.close()


def write_questions(numbers):
    with open("questions.txt", "w") as file:
        file.write("\n".join(longest_text(number) for number in numbers))


def restart(round_seconds=1):
    server.kill()
    server.wait()
    start(round_seconds)


def start(round_seconds=1):
    global server
    server = subprocess.Popen(COMMAND + ["--round-seconds", str(round_seconds)], stdout=subprocess.PIPE)
    assert server.stdout.readline().startswith(b"listening"), "the relay didn't start"


def debate(points, address="127.0.0.1"):
    """Makes an even number of points, of six texts each. Returns Yes, No and their codes."""
    author, listener = Reader(address), Reader(address)
    codes = [author.join(["YES"] * QUESTIONS), listener.join(["NO"] + ["YES"] * (QUESTIONS - 1))]
    author.until("PAIRED")
    for number in range(1, points + 1):
        author.send(f"{'POINT' if number == 1 else f'REBUT {number - 1}'} {longest_text(number)}")
        listener.until(f"POINT {number} ")
        for letter in "abc":
            listener.send(f"SAYBACK {longest_text(letter)}")
            author.until(f"SUMMARY {number}{letter} ")
            if letter != "c":
                author.send(f"CLARIFY {longest_text(letter)}")
                listener.until(f"CLARIFIED {number} ")
        author.send(f"ACCEPT {number}c")
        listener.until(f"UNDERSTOOD {number} ")
        author, listener = listener, author
    return author, listener, codes


def largest_debate_survives_a_kill():
    author, listener, codes = debate(POINTS)
    for take in range(REWORDINGS):
        if take == REWORDINGS - 1:
            author.ask("END", "DRAFT 1 ")
        for number in range(1, POINTS + 1):
            reader, partner = (author, listener) if number % 2 else (listener, author)
            reader.ask(f"REWORD {number} {longest_text(f't{take}')}", f"REWORDED {number} You ")
            partner.until(f"REWORDED {number} Your ")
    draft = author.record()
    assert sum("said  > t2 " in line for line in draft) == POINTS
    assert sum(line.endswith(" (reworded): DISPUTED\n") for line in draft) == POINTS
    assert draft[-2:] == ["| 100 points: 0 conceded, 100 disputed, 0 never understood.\n",
                          "| A reworded point's summary and rebuttals may answer its earlier words.\n"]
    author.ask(f"APPROVE {POINTS + 1}", "APPROVED")

    restart()
    listener = Reader()
    replay = listener.ask(f"RESUME {codes[1]}", f"DRAFT {POINTS + 1} ")
    assert sum(line.startswith("SUMMARY") for line in replay) == 3 * POINTS
    tags = ("POINT", "SUMMARY", "CLARIFIED", "REWORDED", "> ")
    news = [line for line in replay if line.startswith(tags)]
    assert max(len(line.rstrip("\n")) for line in news) <= 78
    words = (6 + REWORDINGS) * POINTS * longest_text(1).count("word")
    assert "".join(news).count(" word") == words
    assert listener.record() == draft
    listener.ask(f"APPROVE {POINTS + 1}", "PUBLISHED 1 ")
    editor = Reader()
    editor.ask("READ 1", "RECORD 1 ")
    assert editor.record() == draft


def each_address_has_its_own_texts():
    debate(POINTS, "127.0.0.2")
    yes, no, codes = debate(66, "127.0.0.2")
    yes.ask("POINT 997.", "POINT 67 ")
    no.ask("SAYBACK 998.", "SUMMARY 67a ")
    yes.ask("CLARIFY 999.", "CLARIFIED 67 ")
    no.ask("SAYBACK 1,000.", "SUMMARY 67b ")
    assert yes.refusal("CLARIFY 1,001.") == "too_many_texts"

    again, elsewhere = Reader("127.0.0.2"), Reader("127.0.0.3")
    again.ask(f"RESUME {codes[0]}", "NEXT Type ACCEPT 67b ")
    assert again.refusal("CLARIFY 1,001.") == "too_many_texts"
    elsewhere.ask(f"RESUME {codes[0]}", "NEXT Type ACCEPT 67b ")
    elsewhere.ask("CLARIFY 1.", "NEXT Wait ")
    assert no.refusal("SAYBACK 1,001.") == "too_many_texts"


def crowd_is_paired_by_the_rule():
    """Half agree on everything, which is the slowest line to search, until the rest join."""
    rng = random.Random(1)
    alike = ["YES"] * QUESTIONS
    sheets = [alike] * (CROWD // 2)
    sheets += [["YES!", "NO"] + rng.choices(["YES", "NO!", "SKIP"], k=QUESTIONS - 2)
               for _ in range(CROWD // 2)]
    readers = []
    for sheet in sheets:
        readers.append(Reader())
        readers[-1].join(sheet)

    # The longest wait goes first, so each of the first half gets one of the second.
    sides = []
    for reader, sheet in zip(readers, sheets):
        question = int(reader.until("PAIRED")[-1].split()[1])
        side = reader.until("SIDE")[-1].split()[1].rstrip(".").upper()
        common = [line for line in reader.until("NEXT") if line.startswith("COMMON")]
        assert sheet[question].rstrip("!") == side and common
        for line in common:
            assert f"Both say {sheet[int(line.split()[1])].rstrip('!').lower()}," in line
        sides.append((question, side))
    assert all(sides.count((q, "YES")) == sides.count((q, "NO")) for q in range(QUESTIONS))
    for reader in readers:
        reader.hang_up()


def full_line_outlasts_kills_and_new_questions():
    """Half of the holds differ from the rest, sharply on question 0 and mildly on question 1."""
    restart(round_seconds=3600)
    codes = []
    for number in range(HOLDS):
        reader = Reader(f"127.0.1.{1 + number // 20}")
        differences = ["YES!", "YES"] if number < HOLDS // 2 else ["NO", "NO"]
        codes.append(reader.join(differences + ["YES"] * (QUESTIONS - 2)))
        reader.ask("LATER", "HELD ")
        if number % 20 == 19:
            assert reader.refusal("LATER") == "too_many_holds"
        reader.hang_up()

    # Without question 0 no two are close, which is the slowest line to search.
    write_questions(range(1, QUESTIONS + 1))
    restart()
    live = [Reader() for _ in range(CROWD - HOLDS + 1)]
    for reader in live[1:]:
        reader.join(["YES"] * QUESTIONS)
    assert live[1].refusal("LATER") == "holds_full"
    time.sleep(2)
    assert live[0].refusal("\r\n".join(["START"] + ["YES"] * QUESTIONS)) == "line_full"
    assert live[0].ask(f"RESUME {codes[0]}", "WAITING")[-1] == "WAITING 19/20\n"

    # With it back, one round pairs them all.
    write_questions(reversed(range(QUESTIONS)))
    restart()
    for reader in live:
        reader.hang_up()
    for number, code in enumerate(codes):
        reader = Reader()
        assert reader.ask(f"RESUME {code}", "PAIRED")[-1].startswith("PAIRED 0 ")
        lines = reader.until("NEXT")
        assert lines[0].startswith("SIDE Yes" if number < HOLDS // 2 else "SIDE No")
        assert [int(line.split()[1]) for line in lines if line.startswith("COMMON")] \
            == list(range(QUESTIONS - 1, 1, -1))
        reader.hang_up()


def web_page_runs_no_command():
    browser = Reader()
    browser.send("POST / HTTP/1.1", "Host: relay", "", "START")
    assert "ASK" not in browser.input.read()


def bad_questions_are_refused():
    with open("one.txt", "w") as file:
        file.write("Only one?\n")
    result = subprocess.run(COMMAND[:4] + ["one.txt"], capture_output=True, timeout=60)
    assert result.returncode == 2 and b"2 to 20 questions" in result.stderr, result


def bad_allowances_are_refused():
    for flag in ["--texts-per-day", "--holds-per-day"]:
        for number in ["0", "1000001"]:
            result = subprocess.run(COMMAND + [flag, number], capture_output=True, timeout=60)
            assert result.returncode == 2 and flag.encode() in result.stderr, result


_, most_files = resource.getrlimit(resource.RLIMIT_NOFILE)
resource.setrlimit(resource.RLIMIT_NOFILE, (min(most_files, 8192), most_files))
write_questions(range(QUESTIONS))

bad_questions_are_refused()
bad_allowances_are_refused()
start()
try:
    # The crowd goes first, since new calls wait some milliseconds each after a very large debate.
    for check in [crowd_is_paired_by_the_rule, largest_debate_survives_a_kill,
                  each_address_has_its_own_texts, web_page_runs_no_command,
                  full_line_outlasts_kills_and_new_questions]:
        began = time.monotonic()
        check()
        print(f"{check.__name__}: {time.monotonic() - began:.1f} s")
    server.terminate()
    assert server.wait(20) == 0, "the relay didn't stop cleanly"
finally:
    server.kill()
