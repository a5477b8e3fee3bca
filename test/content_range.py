#!/usr/bin/env python3
"""Sends the Content-Range headers that a scene's client can't: empty, repeated and not UTF-8."""
import http.client
import json
import os
import urllib.parse

from client import serving, set_up_lab

CAST = b"pressure_dbar,temperature_c,conductivity_s_m\n1,10,3.5\n"
WHOLE = b"bytes 0-53/54"
PART = b"bytes 0-53/99"


def upload(key, ranges):
    connection = http.client.HTTPConnection(urllib.parse.urlsplit(os.environ["URL"]).netloc)
    connection.putrequest("PUT", "/cruises/jan/stations/A1/casts/1")
    connection.putheader("authorization", f"Bearer {key}")
    connection.putheader("content-length", len(CAST))
    for value in ranges:
        connection.putheader("content-range", value)
    connection.endheaders(CAST)
    with connection.getresponse() as reply:
        return reply.status, json.load(reply).get("code")


with serving():
    _, key = set_up_lab("eve")
    for ranges in [[b""], [b"\xff"], [WHOLE, PART], [PART, WHOLE]]:
        assert upload(key, ranges) == (400, "partial_upload"), ranges
    assert upload(key, [WHOLE]) == (201, None)
