#!/usr/bin/env python3
"""Runs the built server on a large index, with the largest requests, and kills it midway."""
import collections, os
from serving import BATCH, BUDGET, Server, call, send_batches

PAGES = int(os.environ.get("PAGES", 100_000))
LONGEST_URL = 2_000


def count_retired():
    count, cursor = 0, ""
    while cursor is not None:
        part = call("GET", f"/retired?from={cursor}")
        count, cursor = count + len(part["pages"]), part["next"]
    return count


def check_longest_list_outlasts_a_crash(site_count):
    """Adds the pages, of which a whole day's are as long as can be, and does one day's work."""
    urls = [f"https://site{i % site_count}.example/posts/{i}/" for i in range(PAGES - BATCH)]
    urls[:BUDGET] = [url.ljust(LONGEST_URL, "a") for url in urls[:BUDGET]]
    with Server(f"{site_count} sites") as server:
        call("PUT", "/limits", {"daily_budget": BUDGET, "site_limit": 1_000})
        send_batches("/pages", "urls", urls)
        today = call("POST", "/today")
        listed = [page["url"] for page in today["pages"]]
        per_site = collections.Counter(page["site"] for page in today["pages"])
        assert len(set(listed)) == len(listed) == BUDGET
        assert set(per_site.values()) == {max(BUDGET // site_count, 1)}

        # With few sites, the first of these moves turns hundreds of failures into strikes.
        moved, failed, left = listed[:BATCH], listed[BATCH:-5], listed[-5:]
        send_batches("/reports", "reports", [{"url": url, "outcome": "failed"} for url in failed])
        send_batches("/reports", "reports", [
            {"url": url, "outcome": "moved", "to": f"https://site0.example/{i}/".ljust(LONGEST_URL, "b")}
            for i, url in enumerate(moved)
        ])

        server.crash_and_restart()
        assert count_retired() == BATCH
        again = call("POST", "/today")
        if again["date"] == today["date"]:  # The real clock may pass midnight.
            assert [page["url"] for page in again["pages"]] == left

        server.stop()


def check_deleted_pages_keep_their_pace():
    """Deletes and adds the longest pages of a large http site, and moves them off the web."""
    urls = [f"http://old.example/{i}/" for i in range(PAGES)]
    longest = urls[:BATCH] = [url.ljust(LONGEST_URL, "a") for url in urls[:BATCH]]
    with Server("one http site") as server:
        call("PUT", "/limits", {"daily_budget": BUDGET, "site_limit": 1_000})
        send_batches("/pages", "urls", urls)
        session = call("POST", "/join", {"name": "ann", "password": "a long password"})["token"]
        owned = call("PUT", "/claims/old.example", token=session)
        assert owned["publish_at"].startswith("http://")
        call("PUT", "/proofs/old.example", {"text": owned["code"]})
        call("PUT", "/claims/old.example/pace", {"days_between_visits": 30}, session)
        send_batches("/reports", "reports", [{"url": url, "outcome": "changed"} for url in longest])
        due = call("GET", f"/page?url={longest[-1]}")["due"]
        for url in longest:
            call("DELETE", f"/page?url={url}")

        server.crash_and_restart()
        assert call("POST", "/pages", {"urls": longest})["added"] == BATCH
        assert call("GET", f"/page?url={longest[-1]}")["due"] == due
        listed = {page["url"] for page in call("POST", "/today")["pages"]}
        assert len(listed) == 1_000 and listed.isdisjoint(longest)

        to = "gemini://old.example/".ljust(LONGEST_URL, "b")
        send_batches("/reports", "reports", [{"url": url, "outcome": "moved", "to": to} for url in longest])
        assert count_retired() == BATCH
        assert call("GET", "/proofs")["proofs"][0]["url"] == owned["publish_at"]
        assert call("GET", "/claims", token=session)["claims"][0]["publish_at"] == owned["publish_at"]


def check_shares_and_backlog_count_every_site():
    """Runs every step of the longest list, with every page waiting, and each on a site of its own."""
    urls = [f"https://site{i:07}.example/" for i in range(PAGES)]
    urls[:BUDGET] = [url.ljust(LONGEST_URL, "a") for url in urls[:BUDGET]]
    with Server("with shares"):
        call("PUT", "/limits", {"daily_budget": BUDGET, "site_limit": 1_000})
        call("PUT", "/shares", {"retry": 30, "new": 30, "changing": 30})
        send_batches("/pages", "urls", urls)
        backlog = call("GET", "/backlog")
        assert backlog["new"]["waiting"] == PAGES and backlog["visits_per_day"] == round(PAGES / 7, 2)
        assert backlog["most_waiting"] == [{"site": f"site{i:07}.example", "waiting": 1} for i in range(10)]

        today = call("POST", "/today")
        assert [(page["url"], page["kind"]) for page in today["pages"]] == [(url, "new") for url in urls[:BUDGET]]
        backlog = call("GET", "/backlog")
        if backlog["date"] == today["date"]:
            assert backlog["new"]["waiting"] == PAGES - BUDGET


def check_gone_pages_wake_their_site():
    """Wakes a site from a whole day's failures, with a full batch of the longest pages that are gone."""
    urls = [f"https://old.example/{i}/".ljust(LONGEST_URL, "a") for i in range(BUDGET)]
    gone, failed = urls[:BATCH], urls[BATCH:]
    with Server("pages that are gone") as server:
        send_batches("/pages", "urls", urls)
        today = call("GET", "/backlog")["date"]
        send_batches("/reports", "reports", [{"url": url, "outcome": "failed"} for url in failed])
        assert call("GET", "/sites/old.example")["condition"] == "asleep"
        send_batches("/reports", "reports", [{"url": url, "outcome": "gone"} for url in gone])

        server.crash_and_restart()
        site = call("GET", "/sites/old.example")
        pages = [call("GET", f"/page?url={url}") for url in (gone[-1], failed[-1])]
        assert site["condition"] == "awake"
        if site["last_answer"] == today:
            assert [(page["strikes"], page["gone_since"]) for page in pages] == [(1, today), (1, None)]


for site_count in (10, 100, PAGES):
    check_longest_list_outlasts_a_crash(site_count)
check_deleted_pages_keep_their_pace()
check_shares_and_backlog_count_every_site()
check_gone_pages_wake_their_site()
