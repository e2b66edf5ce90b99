"""What the scripts share: a user at a real terminal, a stand-in server for a real psql, and the
way to start and finish a session between them."""

import fcntl, itertools, os, pty, re, select, shutil, socket, sqlite3, struct, sys, termios, threading, time
from postgres import Catalog, add_functions

ESCAPES = re.compile(rb"\x1b\[[0-?]*[ -/]*[@-~]|\r")
CUT_ESCAPE = re.compile(rb"\x1b(\[[0-?]*[ -/]*)?\Z")

# The usual database. Orders has the ids 1 to 600, and log has 20 rows whose n is 1.
SHOP = """
create table orders as with recursive n(id) as (select 1 union all select id + 1 from n where id < 600)
  select id, 'new' as note from n;
create table log as select 1 as n, '' as note from orders limit 20;
"""
CTRL_D = "\x04"


def start(*psql_options, setup=SHOP, relay_options=(), launcher=(), columns=100, variables={}, **server_options):
    """Guards a psql that's connected to a new server, and returns the server and the user at the
    first prompt. `launcher` is a command to put before psql, and `variables` go in the environment."""
    server = Server(setup, **server_options)
    user = User(*relay_options, "run", *launcher, *server.psql, *psql_options, "shop", columns=columns, **variables)
    user.see("shop=>")
    return server, user


def finish(server, user):
    """Returns the queries that the server got, once the relay has dealt with all that was typed."""
    user.quit()
    return server.take_queries()


def echo(words):
    """Returns a command that prints these words. Its spaces are in quotes, so that a script that
    waits for the words sees psql print them, and not the relay show the line that was entered."""
    return "\\echo " + words.replace(" ", "' '")


# Ends a paste that should be held. " statement" then comes either way, from the relay's count of what
# it holds or from this, so a paste that goes on fails its check at once, and doesn't time out.
NOTHING_HELD = echo("no statements.")


class User:
    def __init__(self, *arguments, columns=100, **variables):
        self.pid, self.terminal = pty.fork()
        if self.pid == 0:
            program = os.environ["PROGRAM"]
            usual = {"PATH": os.environ["PATH"], "HOME": os.getcwd(), "TERM": "xterm", "LC_ALL": "C.UTF-8"}
            os.execve(program, [program, *arguments], usual | variables)
        self.resize(columns, 30)
        os.set_blocking(self.terminal, False)
        self.unread, self.cut_escape = bytearray(), b""
        self.unsent = memoryview(b"")

    def resize(self, columns, rows):
        fcntl.ioctl(self.terminal, termios.TIOCSWINSZ, struct.pack("4H", rows, columns, 0, 0))

    def press(self, keys):
        self.unsent = memoryview(bytes(self.unsent) + keys.replace("\n", "\r").encode())

    def paste(self, text):
        self.press(f"\x1b[200~{text}\x1b[201~\n")

    def exchange(self):
        """Sends and reads what it can. Returns false once the terminal has closed."""
        readable, writable, _ = select.select([self.terminal], [self.terminal] if self.unsent else [], [], 0.1)
        try:
            if readable:
                output = self.cut_escape + os.read(self.terminal, 1 << 16)
                end = found.start() if (found := CUT_ESCAPE.search(output)) else len(output)
                self.unread += ESCAPES.sub(b"", output[:end])
                self.cut_escape = output[end:]
            if writable:
                self.unsent = self.unsent[os.write(self.terminal, self.unsent[:4096]):]
        except BlockingIOError:
            pass
        except OSError:
            return False
        return True

    def see(self, *texts):
        """Waits for each text in turn, and returns what came before the last."""
        for text in texts:
            wanted, deadline, start = text.encode(), time.time() + 90, 0
            while (at := self.unread.find(wanted, start)) < 0:
                start = max(len(self.unread) - len(wanted), 0)
                assert self.exchange() and time.time() < deadline, f"no {text!r} in {self.unread[-2000:]!r}"
            before = self.unread[:at].decode(errors="replace")
            del self.unread[:at + len(wanted)]
        return before

    def answer(self, keys):
        self.see('or "no":')
        self.press(keys)

    def quit(self, keys="\\q\n"):
        self.press(keys)
        assert self.exit_code() == 0

    def exit_code(self):
        deadline = time.time() + 90
        while self.exchange():
            assert time.time() < deadline, "it didn't exit"
        return os.waitstatus_to_exitcode(os.waitpid(self.pid, 0)[1])


class Server:
    """Speaks enough of Postgres's protocol for psql. It keeps its data in SQLite, and lists the
    queries that it gets."""

    def __init__(self, setup, password=None, catalog="", role_strings="on", process_ids=None):
        if not shutil.which("psql"):
            open(os.environ["SKIP_FILE"], "w").write("psql isn't installed")
            sys.exit(0)
        self.queries, self.password, self.canceled = [], password, threading.Event()
        self.session, self.is_down = None, False
        self.drops_at = lambda query: False  # Whether to end the session in place of running a query.
        self.process_ids = process_ids or itertools.count(100)
        self.role_strings = self.strings = role_strings  # standard_conforming_strings, for the role and the session
        self.rewrites = {}  # What to run in place of a query that SQLite doesn't have.
        self.catalog = catalog  # SQL that adds to Postgres's catalog what SQLite doesn't have.
        self.data = sqlite3.connect(":memory:", isolation_level=None, check_same_thread=False)
        self.data.create_function("pg_sleep", 1, self.sleep)
        self.data.create_function("chr", 1, chr)
        add_functions(self.data)
        self.data.executescript(setup)
        self.listener = socket.create_server(("127.0.0.1", 0))
        self.psql = ["psql", "-X", "-h", "127.0.0.1", "-p", str(self.listener.getsockname()[1]), "-U", "ann"]
        threading.Thread(target=self.accept, daemon=True).start()

    def take_queries(self):
        taken, self.queries = self.queries, []
        return [abbreviate(query) for query in taken]

    def drop(self):
        """Ends the newest session and its transaction, as a timeout does."""
        connection, thread = self.session
        self.hang_up(connection)
        thread.join()

    def hang_up(self, connection):
        self.data.rollback()
        connection.sendall(message(b"E", b"SFATAL\0Mterminating connection due to timeout\0\0"))
        connection.shutdown(socket.SHUT_RDWR)

    def value(self, query):
        return self.data.execute(query).fetchone()[0]

    def sleep(self, seconds):
        if self.canceled.wait(seconds):
            self.canceled.clear()
            raise InterruptedError

    def accept(self):
        while True:
            threading.Thread(target=self.serve, args=(self.listener.accept()[0],), daemon=True).start()

    def serve(self, connection):
        with connection, connection.makefile("rb") as stream:
            read_body = lambda: stream.read(int.from_bytes(stream.read(4), "big") - 4)
            while (code := int.from_bytes((startup := read_body())[:4], "big")) in (80877103, 80877104):
                connection.sendall(b"N")  # No encryption.
            if code == 80877102:
                return self.canceled.set()
            if self.is_down or b"\0nobody\0" in startup:
                return
            if self.password:
                connection.sendall(message(b"R", struct.pack("!I", 3)))
                if stream.read(1) != b"p" or read_body() != self.password.encode() + b"\0":
                    return
            settings = [b"server_version\x0015.0\0", b"client_encoding\0UTF8\0"]
            reply = message(b"R", bytes(4)) + b"".join(message(b"S", setting) for setting in settings)
            self.session = connection, threading.current_thread()
            self.strings = self.role_strings
            connection.sendall(reply + self.report_strings() + message(b"K", struct.pack("!II", next(self.process_ids), 0)) + message(b"Z", b"I"))
            status = b"I"
            while stream.read(1) == b"Q":
                query = read_body()[:-1].decode()
                if self.drops_at(query):
                    self.drops_at = lambda query: False
                    return self.hang_up(connection)
                reply, status = self.answer(query, status)
                connection.sendall(reply + self.report_strings() + message(b"Z", status))

    def report_strings(self):
        return message(b"S", f"standard_conforming_strings\0{self.strings}\0".encode())

    def for_sqlite(self, query):
        if query.startswith("SHOW standard_conforming_strings"):
            return f"select '{self.strings}' as standard_conforming_strings"
        if found := re.fullmatch(r"set standard_conforming_strings = (on|off);|reset all;", query):
            self.strings = found[1] or self.role_strings
            return ""
        if query == "commit and chain;":
            self.data.commit()
            return "begin"
        if (kind := abbreviate(query)) in ("CATALOG", "FURTHER"):
            catalog = Catalog(self.data, self.catalog)
            answer = catalog.answer(query) if kind == "CATALOG" else catalog.tally(self.data, query)
            return "select '{}' as answer".format(answer.replace("'", "''"))
        return self.rewrites.get(query, query)

    def answer(self, query, status):
        self.queries.append(query)
        verb = (query or ";").split()[0].rstrip(";").upper()
        try:
            if status == b"E" and verb != "ROLLBACK":
                raise sqlite3.Error("current transaction is aborted")
            before = self.data.total_changes
            cursor = self.data.execute(self.for_sqlite(query))
            rows = cursor.fetchall()
        except (sqlite3.Error, sqlite3.Warning) as error:
            return message(b"E", f"SERROR\0M{error}\0\0".encode()), b"I" if status == b"I" else b"E"
        parts = []
        if cursor.description:
            # SQLite names an expression's column by its text, which would stop psql from wrapping it.
            names = [name if name.isidentifier() else "?column?" for name, *_ in cursor.description]
            columns = [name.encode() + b"\0" + struct.pack("!IhIhih", 0, 0, 25, -1, -1, 0) for name in names]
            parts.append(message(b"T", struct.pack("!h", len(columns)) + b"".join(columns)))
        for row in rows:
            cells = [str(value).encode() for value in row]
            parts.append(message(b"D", struct.pack("!h", len(cells)) + b"".join(struct.pack("!i", len(cell)) + cell for cell in cells)))
        tag = "INSERT 0" if verb == "INSERT" else verb
        if verb != "BEGIN":
            tag += f" {len(rows) if verb == 'SELECT' else self.data.total_changes - before}"
        parts.append(message(b"C", f"{tag}\0".encode()))
        return b"".join(parts), b"T" if self.data.in_transaction else b"I"


def abbreviate(query):
    if query.startswith("WITH RECURSIVE named"):
        return "CATALOG"
    if query.endswith(") AS tallies "):
        return "FURTHER"
    return re.sub(r"SELECT '\w+=' \|\| count\(\*\) \|\| '!'", "COUNT", query)


def message(kind, body):
    return kind + struct.pack("!I", len(body) + 4) + body
