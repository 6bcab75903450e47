#!/usr/bin/env python3
"""An awkward console gateway on this machine, to try ferry through. It takes one call."""
import argparse
import os
import socket
import termios
import threading

CONTROLS = bytes(byte for byte in [*range(0x20), 0x7F] if byte not in b"\r\n")


class Channel:
    """What the gateway does to the bytes that go one way."""

    def __init__(self, options):
        self.options, self.column, self.carried = options, 0, 0

    def carry(self, data):
        options = self.options
        self.carried += len(data)
        if options.seven_bit:
            data = bytes(byte & 0x7F for byte in data)
        if options.no_controls:
            data = data.translate(None, CONTROLS)
        if options.later and self.carried > 30_000:
            data = data.translate(None, bytes.fromhex(options.later))
        return bytes(filter(self.fits, data)) if options.cut else data

    def fits(self, byte):
        self.column = 0 if byte in b"\r\n" else self.column + 1
        return self.column <= self.options.cut


def pump(source, sink, change, ended):
    try:
        # A terminal reads as empty at each Ctrl-D, which isn't the end of the call.
        while (data := os.read(source, 65536)) or os.isatty(source):
            data = change(data)
            while data:
                data = data[os.write(sink, data):]
    except OSError:
        pass
    ended.set()


def main():
    parser = argparse.ArgumentParser(description=__doc__)
    parser.add_argument("port", type=int, help="where to listen")
    parser.add_argument("server_port", type=int)
    parser.add_argument("--seven-bit", action="store_true", help="clear the top bit")
    parser.add_argument("--no-controls", action="store_true", help="swallow control characters")
    parser.add_argument("--cut", type=int, metavar="N", help="cut lines after N bytes")
    parser.add_argument("--later", metavar="HEX", help="swallow these bytes after the first 30 KB")
    parser.add_argument("--tty", action="store_true", help="go through a real, cooked terminal")
    options = parser.parse_args()

    with socket.create_server(("127.0.0.1", options.port)) as listener:
        print("ready", flush=True)
        listener.settimeout(300)
        caller, _ = listener.accept()
    server = socket.create_connection(("127.0.0.1", options.server_port))
    for end in caller, server:
        end.setsockopt(socket.IPPROTO_TCP, socket.TCP_NODELAY, 1)

    near, far = caller.fileno(), server.fileno()
    up, down = Channel(options).carry, Channel(options).carry
    routes = [(near, far, up), (far, near, down)]
    if options.tty:
        master, slave = os.openpty()
        settings = termios.tcgetattr(slave)
        settings[3] &= ~termios.ECHO  # as a program that transfers files would have it
        termios.tcsetattr(slave, termios.TCSANOW, settings)
        routes = [(near, master, up), (slave, far, bytes), (far, slave, down), (master, near, bytes)]

    ended = threading.Event()
    for route in routes:
        threading.Thread(target=pump, args=(*route, ended), daemon=True).start()
    ended.wait()


if __name__ == "__main__":
    main()
