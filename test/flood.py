#!/usr/bin/env python3
"""Has one head comment, and another post, as much as the built server will let them.

It checks that everyone else's screens still load, and that they aren't huge.
"""
import json
import urllib.error
from concurrent.futures import ThreadPoolExecutor

from built_server import post_largest, priced_request, running_server

CONNECTIONS, MOST_CALLS_EACH, MOST_REPLY_BYTES = 8, 2_500, 8_000_000
DAILY_LIMIT = 300


def flood(call):
    def until_refused(_):
        try:
            for _ in range(MOST_CALLS_EACH):
                call()
        except urllib.error.HTTPError as refusal:
            assert refusal.code == 403, refusal

    with ThreadPoolExecutor(CONNECTIONS) as pool:
        list(pool.map(until_refused, range(CONNECTIONS)))


def problems_with_screens(reader, request):
    queries = {"history/of_request": {"id": request}, "board/current": {}, "outlook/mine": {}, "catalog/all": {}}
    for query, arguments in queries.items():
        try:
            size = len(json.dumps(reader.call(query, **arguments), ensure_ascii=False).encode())
            if size > MOST_REPLY_BYTES:
                yield f"{query} sent {size} bytes"
        except urllib.error.HTTPError as error:
            yield f"{query} got {error.code}"


def main(server):
    reader, commenter, poster = [server.new_head(10, name) for name in ["Reader", "Commenter", "Poster"]]
    request = priced_request(server.lead, reader, 5)
    flood(lambda: commenter.call("history/comment", id=request, text="🗺" * 2000))
    flood(lambda: post_largest(poster))
    problems = list(problems_with_screens(reader, request))
    assert not problems, problems

    # Each got exactly their limit, though they called on several connections at once.
    lines = reader.call("history/of_request", id=request)
    assert sum(line["author"] == "Commenter" for line in lines) == DAILY_LIMIT
    assert len(reader.call("board/current")["unpriced"]) == DAILY_LIMIT


with running_server() as built:
    main(built)
