"""Stands in for `ssh -t`. It runs a command on a second terminal, and passes everything on, but
pauses its output after each match of a pattern."""

import fcntl, os, pty, re, signal, sys, termios, threading, time, tty


def behind_link(pattern, seconds):
    """Returns what to put before the command."""
    return [sys.executable, os.path.abspath(__file__), pattern, str(seconds)]


def write(to, data):
    while data:
        data = data[os.write(to, data):]


def read(source):
    try:
        return os.read(source, 1 << 16)
    except OSError:
        return b""


def run(pattern, seconds, *command):
    pid, terminal = pty.fork()
    if pid == 0:
        os.execvp(command[0], command)

    def resize(*_):
        fcntl.ioctl(terminal, termios.TIOCSWINSZ, fcntl.ioctl(0, termios.TIOCGWINSZ, bytes(8)))

    def pass_keys():
        while keys := read(0):
            write(terminal, keys)

    tty.setraw(0)
    signal.signal(signal.SIGWINCH, resize)
    resize()
    threading.Thread(target=pass_keys, daemon=True).start()
    recent = b""
    while data := read(terminal):
        sent, recent = len(recent), recent + data
        for found in re.finditer(pattern.encode(), recent):
            if found.end() > sent:
                write(1, recent[sent:found.end()])
                sent = found.end()
                time.sleep(float(seconds))
        write(1, recent[sent:])
        recent = recent[-100:]
    os._exit(os.waitstatus_to_exitcode(os.waitpid(pid, 0)[1]))


if __name__ == "__main__":
    run(*sys.argv[1:])
