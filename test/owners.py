#!/usr/bin/env python3
"""Runs the built server with as many owners as a site can have."""
from serving import BUDGET, Server, call, send_batches

OWNERS = 1_450  # about as many codes as one file has room for


def check_slowest_of_many_owners_sets_the_pace():
    """Calls each route that reads a pace, when every site has as many verified owners as it can."""
    sites = [f"site{i}.example" for i in range(10)]
    with Server(f"{OWNERS} owners") as server:
        call("PUT", "/limits", {"daily_budget": BUDGET, "site_limit": 1_000})
        send_batches("/pages", "urls", [f"https://{site}/{i}" for site in sites for i in range(1_000)])
        sessions = []
        for i in range(OWNERS):
            if i % 500 == 499:  # This stands for waiting out the hourly limit on sign-ups.
                server.stop()
                server.start()
            sessions.append(call("POST", "/join", {"name": f"m{i}", "password": "a long password"})["token"])

        for site in sites:
            codes = [call("PUT", f"/claims/{site}", token=session)["code"] for session in sessions]
            assert call("PUT", f"/proofs/{site}", {"text": "\n".join(codes)})["verified_owners"] == OWNERS

        assert [proof["site"] for proof in call("GET", "/proofs")["proofs"]] == sites
        assert len(call("POST", "/today")["pages"]) == BUDGET

        call("PUT", f"/claims/{sites[0]}/pace", {"pages_per_day": 900}, sessions[700])
        call("PUT", f"/claims/{sites[0]}/pace", {"days_between_visits": 30}, sessions[900])
        view = call("GET", f"/sites/{sites[0]}")
        assert (view["pages_per_day"], view["days_between_visits"]) == (900, 30)
        assert call("GET", f"/page?url=https://{sites[0]}/0")["standing"] == "live"
        assert len(call("POST", "/today")["pages"]) == BUDGET - 100


check_slowest_of_many_owners_sets_the_pace()
