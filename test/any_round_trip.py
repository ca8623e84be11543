#!/usr/bin/env python3
"""Whatever a link's delays, up to five seconds there and back, a call gets the answer to its own
request, and wastes little time or traffic. The link, the clock and the server are simulated."""
import heapq
import random
import socket
import struct
import sys

sys.dont_write_bytecode = True
from rig import passlist
from passlist import CHALLENGE, SAVED, SET, Refused

CALLS = 20


class World:
    """Stands in for a link's socket, and for its clock. `delay` gives each datagram's, or none to lose it.

    The server takes counts as PROTOCOL.md says, and answers a request with its own body."""

    def __init__(self, delay):
        self.delay, self.now, self.on_the_way, self.sent, self.next_count = delay, 0, [], 0, 0
        self.link = passlist.Link("127.0.0.1:9", 0, bytes(32))
        self.timeout = self.link.timeout()
        self.link.socket.close()
        self.link.socket = passlist.time = self

    def gettimeout(self):
        return self.timeout

    def monotonic(self):
        return self.now

    def sleep(self, seconds):
        self.now += seconds

    def carry(self, data, is_reply):
        if (delay := self.delay()) is not None:
            heapq.heappush(self.on_the_way, (self.now + delay, is_reply, data))

    def send(self, request):
        self.sent += 1
        self.carry(request, False)

    def answer(self, request):
        challenge, count = struct.unpack(">QQ", request[14:30])
        if challenge == 77 and count >= self.next_count:
            kind, body, self.next_count = SAVED, request[30:-16], count + 1
        else:
            kind, body = CHALLENGE, struct.pack(">QQ", 77, self.next_count)
        reply = bytes([2, kind]) + request[2:14] + body
        self.carry(reply + self.link.tag(reply + request[-16:]), True)

    def recv(self, _):
        end = self.now + self.timeout
        while self.on_the_way and self.on_the_way[0][0] < end:
            arrival, is_reply, data = heapq.heappop(self.on_the_way)
            self.now = max(self.now, arrival)
            if is_reply:
                return data
            self.answer(data)
        self.now = end
        raise socket.timeout

    def make_calls(self):
        for number in range(CALLS):
            assert self.link.call(SET, bytes([number]), SAVED) == (SAVED, bytes([number]))
        return self

    def seconds_to_give_up(self):
        began, self.delay = self.now, lambda: None
        try:
            self.link.call(SET, b"", SAVED)
        except Refused as refusal:
            assert str(refusal) == "the server didn't answer"
            return self.now - began


draw = random.Random(1)
for round_trip in (hundredths / 100 for hundredths in range(501)):
    # On a steady link, only the first request is sent again, and no time is lost.
    steady = World(lambda: round_trip / 2).make_calls()
    assert steady.now <= (CALLS + 1) * round_trip + 0.001 and steady.sent <= CALLS + 6, round_trip
    assert steady.seconds_to_give_up() < 120

    # It may also slow down all at once, or vary and reorder, with or without losses.
    slowing = World(lambda: 0.001).make_calls()
    slowing.delay = lambda: round_trip / 2
    slowing.make_calls()
    World(lambda: draw.uniform(0, round_trip / 2)).make_calls()
    lossy = World(lambda: draw.uniform(0, round_trip / 2) if draw.random() > 0.05 else None).make_calls()
    assert lossy.seconds_to_give_up() < 120

assert World(lambda: None).seconds_to_give_up() < 120

# On a fast link, a loss costs just a second.
for lost in range(2 * CALLS):
    delays = iter([0.001] * lost + [None] + [0.001] * 99)
    assert World(lambda: next(delays)).make_calls().now < 1.1
