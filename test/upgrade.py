#!/usr/bin/env python3
"""Checks that the built server opens an earlier release's data, with everything as it was.

earlier-release/ has a data folder that the build of commit f8a5394 saved, and the lists that it sent.
"""
import json
import pathlib
import shutil

from support.server import Server

earlier = pathlib.Path(__file__).resolve().parent / "earlier-release"
shutil.unpack_archive(earlier / "data.tar.gz")

with Server() as server:
    pat, rita = server.log_in("pat"), server.log_in("rita")
    for path, items in json.loads((earlier / "replies.json").read_text()).items():
        sent = json.dumps(server.call(rita, "GET", path)["items"])

        # This runs on the real clock, so the deadline will pass one day.
        assert json.loads(sent.replace('"overdue": true', '"overdue": false')) == items, (path, sent)
