#!/usr/bin/env python3
# With no mail settings, the built server refuses whatever would need a link to be mailed.
from built_server import Client, run_with_server

REFUSAL = "This site can't send email yet."


def main(admin):
    refusal = admin.call("people/invite", status=403, name="Fay", email="fay@example.com", role="reviewer")
    assert refusal["message"] == REFUSAL, refusal
    assert [person["name"] for person in admin.call("people/list")] == ["Admin"]

    refusal = Client().call("reset/send_link", status=403, email="admin@example.com")
    assert refusal["message"] == REFUSAL, refusal


# A script gets a development build, which would print its mail if no other machine could reach it.
run_with_server(main, STET_BEHIND_PROXY="http", HOSTS="127.0.0.1")
