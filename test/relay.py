"""A mail relay on the loopback address, which keeps what it's sent."""
import contextlib
import email
import email.policy
import socketserver
import threading
import time

mails = []


class Session(socketserver.StreamRequestHandler):
    disable_nagle_algorithm = True

    def handle(self):
        self.wfile.write(b"220 relay\r\n")
        while (line := self.rfile.readline()) and not line.startswith(b"QUIT"):
            if line.startswith(b"DATA"):
                self.wfile.write(b"354 go on\r\n")
                if not self.take_mail():
                    return
            self.wfile.write(b"250 ok\r\n")

    def take_mail(self):
        lines = []
        for line in self.rfile:
            if line == b".\r\n":
                mails.append(email.message_from_bytes(b"".join(lines), policy=email.policy.default))
                return True
            lines.append(line.removeprefix(b"."))
        return False


class Relay(socketserver.ThreadingTCPServer):
    daemon_threads = True
    request_queue_size = 64


@contextlib.contextmanager
def listening():
    """Gives the relay's HOST:PORT."""
    with Relay(("127.0.0.1", 0), Session) as relay:
        threading.Thread(target=relay.serve_forever, daemon=True).start()
        try:
            yield "%s:%d" % relay.server_address
        finally:
            relay.shutdown()


def take(count):
    """Waits for this many mails, and returns all that have come since the last call."""
    deadline = time.monotonic() + 120
    while len(mails) < count:
        assert time.monotonic() < deadline, f"only {len(mails)} of {count} mails came"
        time.sleep(0.02)
    return [mails.pop(0) for _ in range(len(mails))]
