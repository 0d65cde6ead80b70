#!/usr/bin/env python3
# Fills the built server with contests whose ads are as long as they may be. Then it judges some at
# random, and compares each step with a plain model that lists every lead that can still happen.
import http.client, json, os, random, re, subprocess, time, uuid

CONTESTS, JUDGED = 300, 40
PASSWORD = "a-long-test-password"


class Client:
    def __init__(self):
        self.cookie = ""

    def call(self, export, **arguments):
        connection = http.client.HTTPConnection("127.0.0.1", int(os.environ["PORT"]), timeout=30)
        headers = {
            "Content-Type": "application/json",
            "Origin": os.environ["URL"].rstrip("/"),
            "Idempotency-Key": str(uuid.uuid4()),
            "Cookie": self.cookie,
        }
        body = json.dumps(arguments, ensure_ascii=False).encode()
        connection.request("POST", f"/_calls/{export}", body, headers)
        reply = connection.getresponse()
        text = reply.read()
        assert reply.status < 300, (export, reply.status, text)
        if cookies := reply.headers.get_all("Set-Cookie"):
            self.cookie = "; ".join(cookie.split(";")[0] for cookie in cookies)
        return json.loads(text or "null")


def eventually(attempt):
    for _ in range(300):
        try:
            if result := attempt():
                return result
        except ConnectionRefusedError:
            pass
        time.sleep(0.1)
    raise TimeoutError(open("log").read())


def signed_in(email):
    client = Client()
    client.call("account/sign_in", email=email, password=PASSWORD)
    return client


def invite_reviewer(admin):
    admin.call("people/invite", name="Bo", email="bo@example.com", role="reviewer")
    link = eventually(lambda: re.search(r"/reset#([\w-]+)", open("log").read()))
    Client().call("reset/set_password", code=link[1], password=PASSWORD)
    return signed_in("bo@example.com")


def longest_lines(ranking):
    form = random.choice(["", "", "{} ", "#{}. ", "{} – "])
    rest = f"{'𠮷' * 119}|{'𠮷' * 120}|{'𠮷' * 120}|{'𠮷' * 1000}"
    return "\n".join(form.format(place) + ad + rest for place, ad in enumerate(ranking, 1))


def enter(admin):
    pool = "ABCDEFGHIJKLMNOPQRSTUVWXYZ"[: random.randint(10, 26)]
    old, new = random.sample(pool, 10), random.sample(pool, 10)
    proposal = dict(search="s" * 120, note="n" * 500, old_name="", new_name="",
                    old_ads=longest_lines(old), new_ads=longest_lines(new))
    return admin.call("contests/enter", proposal=proposal), old, new


def judge_to_the_end(admin, reviewer, contest_id, old, new):
    def points(ranking, ad):
        return 10 - ranking.index(ad) if ad in ranking else 0

    unjudged = {ad: points(new, ad) - points(old, ad) for ad in sorted(old + new)}
    lead = 0
    while True:
        leads = {lead}
        for swing in unjudged.values():
            leads |= {other + swing for other in leads}

        report = admin.call("reports/get", id=contest_id)
        shown = report["turns"][-1]["range"] if report["turns"] else report["first_range"]
        assert shown == {"low": min(leads), "high": max(leads)}

        offer = reviewer.call("judging/question", id=contest_id).get("offer")
        results = {(other > 0, other < 0) for other in leads}
        if len(results) == 1:
            assert offer is None
            return

        ad = max(unjudged, key=lambda ad: abs(unjudged[ad]))
        assert offer["ad"]["title"][0] == ad
        verdict = random.choice(["suitable", "unsuitable"])
        reviewer.call("judging/judge", id=contest_id, number=offer["number"], verdict=verdict)
        swing = unjudged.pop(ad)
        lead += swing if verdict == "suitable" else 0


def main():
    random.seed(1)
    admin = eventually(lambda: signed_in("admin@example.com"))
    reviewer = invite_reviewer(admin)
    contests = [enter(admin) for _ in range(CONTESTS)]
    for contest in contests[:JUDGED]:
        judge_to_the_end(admin, reviewer, *contest)

    assert len(admin.call("contests/list")) == CONTESTS
    assert len(reviewer.call("judging/queue")) == CONTESTS - JUDGED


settings = dict(os.environ, ADMIN_EMAIL="admin@example.com", ADMIN_PASSWORD=PASSWORD, SMTP="log")
with open("log", "w") as log:
    server = subprocess.Popen([os.environ["PROGRAM"]], env=settings, stdout=log, stderr=log)
    try:
        main()
    finally:
        server.terminate()
        server.wait()
