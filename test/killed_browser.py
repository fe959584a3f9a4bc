#!/usr/bin/env -S python3 -B
"""Kills the browser just after a change, as a power cut would, and looks for the change."""
import tempfile
import time

from support.chromium import open_tab, serve_site

address = serve_site()
with tempfile.TemporaryDirectory(ignore_cleanup_errors=True) as profile:
    with open_tab(profile) as tab:
        tab.visit(address)
        tab.click("Lock the seating")
        time.sleep(3)  # That's too soon for the browser to have written its usual storage.

    with open_tab(profile) as tab:
        tab.visit(address)
        tab.wait_for("[aria-label='Lock the seating']:checked")
