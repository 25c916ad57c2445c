"""A path between the client and the server, on real sockets, with a delay, a speed and a fault."""
import heapq
import itertools
import math
import random
import select
import socket
import threading
import time
from collections import namedtuple
from contextlib import contextmanager

Packet = namedtuple(
    "Packet",
    [
        "datagram",
        "size",
        "port",  # the caller's
        "download",  # These count from 0, in the order that they began.
        "turn",  # its place among its download's datagrams, where the challenge is 0
        "seconds",  # since its download's first request
        "carried",  # the server's bytes that the path has carried before it
    ],
)
Download = namedtuple("Download", "caller index turns began_at")


@contextmanager
def relay(port, carries, loss=0, round_trip=0, bits_per_second=math.inf, queue=math.inf):
    """Gives an address that leads to the server at that port.

    `carries(packet)` says whether a datagram from the server passes, and those that do then meet
    the speed and a queue of so many bytes. `loss` is the share that's lost in each direction.
    """
    front, back = (socket.socket(socket.AF_INET, socket.SOCK_DGRAM) for _ in range(2))
    front.bind(("127.0.0.1", 0))
    back.setsockopt(socket.SOL_SOCKET, socket.SO_RCVBUF, 4 << 20)
    back.connect(("127.0.0.1", port))
    rng, done = random.Random(1), threading.Event()
    downloads, waiting, order = {}, [], itertools.count()
    carried = free_at = 0

    def hold(leaves_at, out, datagram, to):
        heapq.heappush(waiting, (leaves_at + round_trip / 2, next(order), out, datagram, to))

    def from_caller(datagram, caller, now):
        downloads.setdefault(datagram[1:9], Download(caller, len(downloads), itertools.count(), now))
        hold(now, back, datagram, ("127.0.0.1", port))

    def from_server(datagram, now):
        nonlocal carried, free_at
        caller, index, turns, began_at = downloads[datagram[1:9]]
        size = len(datagram)
        if not carries(Packet(datagram, size, caller[1], index, next(turns), now - began_at, carried)):
            return
        queued = (free_at - now) * bits_per_second / 8 if free_at > now else 0
        if queued + size > queue:
            return
        carried += size
        free_at = max(free_at, now) + size * 8 / bits_per_second
        hold(free_at, front, datagram, caller)

    def forward():
        while not done.is_set():
            while waiting and waiting[0][0] <= time.monotonic():
                _, _, out, datagram, to = heapq.heappop(waiting)
                out.sendto(datagram, to)
            pause = max(waiting[0][0] - time.monotonic(), 0) if waiting else 0.1
            for ready in select.select([front, back], [], [], pause)[0]:
                datagram, sender = ready.recvfrom(65536)
                if rng.random() < loss:
                    continue
                if ready is front:
                    from_caller(datagram, sender, time.monotonic())
                else:
                    from_server(datagram, time.monotonic())

    thread = threading.Thread(target=forward)
    thread.start()
    try:
        yield "127.0.0.1:%d" % front.getsockname()[1]
    finally:
        done.set()
        thread.join()


def bundle(members, bad, bad_limit=0, limit=8972):
    """Its members take turns, and the bad one has a limit of its own."""
    return lambda packet: packet.size <= (bad_limit if packet.turn % members == bad else limit)
