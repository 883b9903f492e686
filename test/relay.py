"""A mail relay on the loopback address, which keeps what it's sent."""
import collections
import email
import email.policy
import socketserver
import threading
import time


class Relay(socketserver.ThreadingTCPServer):
    daemon_threads = allow_reuse_address = True
    request_queue_size = 256

    def __init__(self):
        super().__init__(("127.0.0.1", 0), Conversation)
        self.received = collections.defaultdict(list)  # by recipient
        self.delay = 0  # how long it takes to accept a mail, in seconds
        self.settings = {
            "SMTP": f"127.0.0.1:{self.server_address[1]}",
            "MAIL_FROM": "app@example.com",
            "SITE_URL": "https://app.example",
        }
        threading.Thread(target=self.serve_forever, daemon=True).start()

    def mail_to(self, address, place, within=10):
        deadline = time.monotonic() + within
        while len(self.received[address]) <= place:
            assert time.monotonic() < deadline, f"{address} had no mail within {within} s"
            time.sleep(0.005)
        return email.message_from_bytes(self.received[address][place], policy=email.policy.default)

    def code_mailed_to(self, address, path):
        """The code in their first mail's link to this path."""
        return self.mail_to(address, 0).get_content().partition(f"{path}#")[2].splitlines()[0]


class Conversation(socketserver.StreamRequestHandler):
    disable_nagle_algorithm = True

    def handle(self):
        self.wfile.write(b"220 ready\r\n")
        recipients = []
        for line in self.rfile:
            if line.startswith(b"RCPT"):
                recipients.append(line.decode().partition("<")[2].partition(">")[0])
                if recipients[-1].startswith("hangs"):
                    return self.rfile.read()
            elif line.startswith(b"DATA"):
                self.wfile.write(b"354 go on\r\n")
                mail = self.read_mail()
                if mail is None:
                    return
                time.sleep(self.server.delay)
                for recipient in recipients:
                    self.server.received[recipient].append(mail)
            elif line.startswith(b"QUIT"):
                return
            self.wfile.write(b"250 ok\r\n")

    def read_mail(self):
        lines = []
        for line in self.rfile:
            if line == b".\r\n":
                return b"".join(lines)
            lines.append(line.removeprefix(b"."))
        return None
