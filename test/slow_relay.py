#!/usr/bin/env python3
"""Makes a storekeeper a dealer while the relay is part of the way through taking their mail.

A scene's relay can only be slow once it has the whole mail, so this has one of its own.
"""
import os
import queue
import socketserver
import threading

from built_server import URL, eventually, invited, running, signed_in

RELAY_PORT = int(os.environ["PORT"]) + 1
has_begun, may_go_on, endings = threading.Event(), threading.Event(), queue.Queue()


class Relay(socketserver.StreamRequestHandler):
    def handle(self):
        self.wfile.write(b"220 relay\r\n")
        for command in self.rfile:
            if command.startswith(b"RCPT"):
                name = "sue" if b"sue@" in command else "sam"
            if command.startswith(b"DATA"):
                if name == "sue":
                    has_begun.set()
                    may_go_on.wait(60)
                self.wfile.write(b"354 go on\r\n")
                is_complete = b".\r\n" in self.rfile  # This reads up to that line.
                endings.put((name, is_complete))
                if not is_complete:
                    return
            self.wfile.write(b"250 ok\r\n")


with running():
    admin = eventually(lambda: signed_in("admin"))
    field = admin.call("oil_fields/add", field={"name": "Red Mesa", "division": "Permian"})
    for name, post in [("sam", "storekeeper"), ("sue", "storekeeper"), ("eve", "engineer")]:
        invited(admin, name, {post: field})

relay = socketserver.ThreadingTCPServer(("127.0.0.1", RELAY_PORT), Relay)
relay.daemon_threads = True
threading.Thread(target=relay.serve_forever, daemon=True).start()

with running(SMTP=f"127.0.0.1:{RELAY_PORT}", MAIL_FROM="app@example.com", SITE_URL=URL):
    admin = eventually(lambda: signed_in("admin"))
    offer = {"item": {"title": "Secret pump", "category": "pump", "condition": "used"}}
    signed_in("eve").respond(signed_in("sam").call("listings/add", field_id=field, offer=offer), 100, "A new one")
    assert has_begun.wait(60)
    [sue] = [person for person in admin.call("people/list") if person["name"] == "sue"]
    admin.call("people/set_post", id=sue["id"], change={"was": sue["post"], "now": {"dealer": "Sue's Iron"}})
    may_go_on.set()
    assert {endings.get(timeout=60) for _ in range(2)} == {("sam", True), ("sue", False)}
