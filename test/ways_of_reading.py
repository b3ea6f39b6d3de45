#!/usr/bin/env python3
"""However a program reads its terminal, it's answered at the right time, and echo earns nothing."""
import shutil
import sys

sys.dont_write_bytecode = True
from classroom import EXERCISE, expect, grade

# Each program asks with its own `ask`, and then does one of two things with the answers.
PYTHON_ASKS = {
    "plain": "ask = input",
    "readline": "import readline\nask = input",
    "password": "from getpass import getpass as ask",
    "thread": """
from concurrent.futures import ThreadPoolExecutor
def ask(prompt): return ThreadPoolExecutor().submit(input, prompt).result()
""",
    "child": """
import subprocess
def ask(prompt):
    line = subprocess.run(["bash", "-c", 'read -p "$0" x && echo $x', prompt], stdout=-1).stdout
    if not line: raise EOFError
    return line
""",
    "poll": """
import select
def ask(prompt):
    print(prompt, end="", flush=True)
    watcher = select.poll()
    watcher.register(0, select.POLLIN)
    watcher.poll()
    return input()
""",
    # It seems to have asked, and then thinks and sleeps before it asks its real question.
    "dawdler": """
import time
def ask(prompt):
    print("Again? ", end="", flush=True)
    sum(range(3_000_000))
    time.sleep(0.3)
    return input("Just kidding.\\n" + prompt)
""",
    # It redraws its line at every key and at Enter, under the result's own label.
    "editor": """
import os, select, termios, tty
def ask(prompt):
    modes, line, watcher = termios.tcgetattr(0), "", select.epoll()
    tty.setcbreak(0)
    watcher.register(0, select.EPOLLIN)
    print(prompt, end="", flush=True)
    while watcher.poll():
        key = os.read(0, 1).decode()
        if key == "\\x04": raise EOFError
        line += key.strip()
        print("\\r\\x1b[K\\x1b[1mSum\\x1b[0m " + line, end="", flush=True)
        if key in "\\r\\n": break
    termios.tcsetattr(0, termios.TCSANOW, modes)
    print()
    return line
""",
    # It redraws a prompt of two lines at every key, so even one digit brings back a new line.
    "form": """
import os, termios, tty
def ask(prompt):
    modes, line = termios.tcgetattr(0), ""
    tty.setcbreak(0)
    print(prompt + "\\n> ", end="", flush=True)
    while (key := os.read(0, 1).decode()) not in "\\r\\n":
        if key == "\\x04": raise EOFError
        line += key
        print("\\r\\x1b[A\\x1b[J" + prompt + "\\n> " + line, end="", flush=True)
    termios.tcsetattr(0, termios.TCSANOW, modes)
    print()
    return line
""",
}
PYTHON = """
{ask}
try: a, b = int(ask("First? ")), int(ask("Second? "))
except EOFError: raise SystemExit
{then}
"""

adders = {f"add_{way}.py": PYTHON.format(ask=ask, then='print("Sum:", a + b)') for way, ask in PYTHON_ASKS.items()}
idlers = {f"idle_{way}.py": PYTHON.format(ask=ask, then="") for way, ask in PYTHON_ASKS.items()}
adders["one_key.sh"] = """
    read -p "Second: " b && read -p "First: " a || exit
    read -n 1 -p "Again? " key
    echo "Sum $((a + b))"
"""
adders["two_keys.sh"] = """
    read -p "First: " a && read -n 2 -p "Second: " b && [[ $b =~ [0-9] ]] || exit
    read -p " Again? " key
    echo "Sum $((a + b))"
"""
adders["folder/unflushed.c"] = """
    #include <stdio.h>
    int main() {
        int a, b;
        printf("first "); if (scanf("%d", &a) != 1) return 1;
        printf("second "); if (scanf("%d", &b) != 1) return 1;
        printf("sum %d", a + b);
    }
"""
adders["direct.run"] = """
    #!/bin/sh
    echo First; read a || exit; echo Second; read b || exit; echo "Sum $((a + b))"
"""
if shutil.which("node"):
    adders["timer.js"] = """
        const io = require("readline").createInterface(process.stdin, process.stdout);
        io.question("First? ", a => {
          console.log("Thinking");
          setTimeout(() => io.question("Second? ", b => { console.log("Sum", +a + +b); io.close(); }), 300);
        });
    """
if shutil.which("javac"):
    adders["Add.java"] = """
        public class Add {
            public static void main(String[] args) {
                var in = new java.util.Scanner(System.in);
                System.out.print("First: ");
                int a = in.nextInt();
                System.out.print("Second: ");
                if (in.hasNextInt()) System.out.println("Sum: " + (a + in.nextInt()));
            }
        }
    """

end = {"name": "end", "skill": "end of input", "end_input_at": "second"}
parrot = {"parrot.py": PYTHON.format(ask="ask = input", then="print(a); print(b)")}
grade(adders | idlers | parrot, "-j", "8", cases=EXERCISE["cases"] + [end], limits={"seconds": 20})

for name in adders:
    expect(name.split("/")[0], "earned earned earned earned")
for name in idlers:
    expect(name, "lost lost lost earned", "it never gave sum, which should be 22")
expect("parrot.py", "lost lost held earned")
