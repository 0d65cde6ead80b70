#!/usr/bin/env python3
# Fills the built server with contests whose ads are as long as they may be. Then it judges some at
# random, and compares each step with a plain model that lists every lead that can still happen.
# It does the same with studies, whose files are as large as they may be. Each result has to
# reach a mail relay, once.
import csv, email, email.policy, io, json, random, re, socketserver, threading
from built_server import PASSWORD, Client, eventually, run_with_server, signed_in

CONTESTS, JUDGED = 300, 40
LARGEST_STUDIES, SMALL_STUDIES, FILE_BYTES = 10, 20, 1_000_000
LONGEST_NAME = "𠮷" * 120


# Takes mail as a relay does. While `is_ready` is clear, it keeps each sender waiting.
class Relay(socketserver.StreamRequestHandler):
    mails, is_ready, is_called, is_cut_off = [], threading.Event(), threading.Event(), threading.Event()

    def handle(self):
        Relay.is_called.set()
        Relay.is_ready.wait()
        self.wfile.write(b"220 relay\r\n")
        for command in self.rfile:
            if command.startswith(b"DATA"):
                self.wfile.write(b"354 go on\r\n")
                text = b""
                while (line := self.rfile.readline()) != b".\r\n":
                    if not line:
                        return Relay.is_cut_off.set()
                    text += line.removeprefix(b".")
                Relay.mails.append(email.message_from_bytes(text, policy=email.policy.default))
            self.wfile.write(b"221 bye\r\n" if command.startswith(b"QUIT") else b"250 ok\r\n")


def next_mail():
    return eventually(lambda: Relay.mails).pop(0)


def invite(admin, name, role):
    admin.call("people/invite", name=name, email=f"{name}@example.com", role=role)
    link = re.search(r"/reset#([\w-]+)", next_mail().get_content())
    Client().call("reset/set_password", code=link[1], password=PASSWORD)
    return signed_in(f"{name}@example.com")


# One that's a tie before any verdict brings no mail, and a stray mail fails the next check.
def check_mail(name, path, low, high, judged_count, ad_count):
    if judged_count == 0:
        return

    side, (least, most) = "New" if low > 0 else "Old", sorted([abs(low), abs(high)])
    margin = f"{side} by {least:,}" + (f" to {most:,}" if most != least else "")
    mail = next_mail()
    assert (mail["to"], mail["subject"]) == ("admin@example.com", f"Settled: {name}")
    assert mail.get_content().splitlines() == [
        f"The {side.lower()} method wins" if most else "It's a tie",
        f"Possible outcomes: {margin if most else 'Tie'}",
        f"{judged_count:,} of {ad_count:,} ads judged. No further verdict could change the result.",
        "",
        f"https://app.example/{path}",
    ]


def longest_lines(ranking):
    form = random.choice(["", "", "{} ", "#{}. ", "{} – "])
    rest = f"{'𠮷' * 119}|{'𠮷' * 120}|{'𠮷' * 120}|{'𠮷' * 1000}"
    return "\n".join(form.format(place) + ad + rest for place, ad in enumerate(ranking, 1))


def enter(admin):
    pool = "ABCDEFGHIJKLMNOPQRSTUVWXYZ"[: random.randint(10, 26)]
    old, new = random.sample(pool, 10), random.sample(pool, 10)
    proposal = dict(search=LONGEST_NAME, note="n" * 500, old_name="", new_name="",
                    old_ads=longest_lines(old), new_ads=longest_lines(new))
    return admin.call("contests/enter", proposal=proposal), old, new


# What each ad adds to the new method's lead if it's suitable, in alphabetical order.
def swings(old, new):
    def points(ranking, ad):
        return 10 - ranking.index(ad) if ad in ranking else 0

    return {ad: points(new, ad) - points(old, ad) for ad in sorted(old + new)}


def judge_to_the_end(admin, reviewer, contest_id, old, new):
    unjudged = swings(old, new)
    lead, ad_count = 0, len(unjudged)
    while True:
        leads = {lead}
        for swing in unjudged.values():
            leads |= {other + swing for other in leads}

        report = admin.call("reports/get", id=contest_id)
        shown = report["turns"][-1]["range"] if report["turns"] else report["first_range"]
        assert shown == {"low": min(leads), "high": max(leads)}

        offer = reviewer.call("judging/question", id=contest_id).get("offer")
        results = {(other > 0, other < 0) for other in leads}
        if len(results) == 1:
            assert offer is None
            judged_count = ad_count - len(unjudged)
            return check_mail(LONGEST_NAME, f"contests/{contest_id}", min(leads), max(leads), judged_count, ad_count)

        ad = max(unjudged, key=lambda ad: abs(unjudged[ad]))
        assert offer["ad"]["title"][0] == ad
        verdict = random.choice(["suitable", "unsuitable"])
        reviewer.call("judging/judge", id=contest_id, number=offer["number"], verdict=verdict)
        swing = unjudged.pop(ad)
        lead += swing if verdict == "suitable" else 0


# Returns the study's id, and each search's swings. Some searches' rankings barely differ.
def enter_study(admin, search_count, summary_length):
    searches, rows = {}, []
    for number in range(search_count):
        pool = "ABCDEFGHIJKLMNOPQRSTUVWXYZ"[: random.randint(10, 26)]
        old, new = random.sample(pool, 10), random.sample(pool, 10)
        if random.random() < 0.5:
            start = random.randint(0, 9)
            new = old[:start] + random.sample(old[start:], 10 - start)
        search = f"search {number:03}"
        searches[search] = swings(old, new)
        for method, ranking in [("old", old), ("new", new)]:
            for place, ad in enumerate(ranking, 1):
                rows.append([search, method, place, ad, ('𠮷"' * summary_length)[:summary_length]])

    random.shuffle(rows)
    text = io.StringIO()
    csv.writer(text).writerows([["Search", "Method", "Place", "Title", "Summary"]] + rows)
    file = text.getvalue().encode()
    if search_count == 100:
        assert 0.99 * FILE_BYTES < len(file) <= FILE_BYTES
        file = file.ljust(FILE_BYTES)
    return admin.upload("studies/enter", file, names=dict(name=LONGEST_NAME)), searches


def judge_study_to_the_end(admin, reviewer, study_id, unjudged):
    lead, ad_count = 0, sum(map(len, unjudged.values()))
    while True:
        # Bit n is set if the lead can end as n - 5,500, which is the least that it could ever be.
        leads = 1 << (lead + 5_500)
        for ads in unjudged.values():
            for swing in ads.values():
                leads |= leads << swing if swing > 0 else leads >> -swing
        low, high = (leads & -leads).bit_length() - 5_501, leads.bit_length() - 5_501

        page = admin.call("studies/get", id=study_id)
        assert page["summary"]["range"] == {"low": low, "high": high}
        assert page["new_score"] - page["old_score"] == lead

        gaps = {search: max(map(abs, ads.values()), default=0) for search, ads in unjudged.items()}
        is_open = not (low > 0 or high < 0 or low == high)
        asking = [search for search in gaps if is_open and gaps[search] >= max(gaps.values()) / 2]
        ids = {it["search"]: it["id"] for it in page["searches"]}
        queue = reviewer.call("judging/queue")
        assert [it["search"] for it in queue if it["id"] == ids.get(it["search"])] == asking
        assert sorted(it["search"] for it in page["searches"] if it["progress"] == "with_reviewers") == asking
        if not asking:
            judged_count = ad_count - sum(map(len, unjudged.values()))
            return check_mail(LONGEST_NAME, f"studies/{study_id}", low, high, judged_count, ad_count)

        search = random.choice(asking)
        ad = max(unjudged[search], key=lambda ad: abs(unjudged[search][ad]))
        offer = reviewer.call("judging/question", id=ids[search])["offer"]
        assert offer["ad"]["title"] == ad
        verdict = random.choice(["suitable", "unsuitable"])
        reviewer.call("judging/judge", id=ids[search], number=offer["number"], verdict=verdict)
        swing = unjudged[search].pop(ad)
        lead += swing if verdict == "suitable" else 0


def check_studies(admin, reviewer):
    for _ in range(SMALL_STUDIES):
        judge_study_to_the_end(admin, reviewer, *enter_study(admin, random.randint(2, 6), 0))

    study_id, searches = enter_study(admin, 100, 158)
    ad_count = sum(map(len, searches.values()))
    judge_study_to_the_end(admin, reviewer, study_id, searches)
    assert sum(len(it["ads"]) for it in admin.call("reports/of_study", id=study_id)) == ad_count

    more = [enter_study(admin, 100, 158)[0] for _ in range(LARGEST_STUDIES)]
    assert len(admin.call("studies/list")) == SMALL_STUDIES + 1 + LARGEST_STUDIES
    assert len(reviewer.call("judging/queue")) > 50 * LARGEST_STUDIES
    for study_id in more:
        admin.call("studies/delete", id=study_id)

    # The most bad rows, and the most bad searches, that a file has room for.
    heading = b"Search,Method,Place,Title\n"
    for rows in [b"x\n" * 499_980, b"".join(b"%d,old,1,A\n" % n for n in range(63_000))]:
        refusal = admin.upload("studies/enter", heading + rows, status=400, names=dict(name="n"))
        assert "That's the first of" in json.dumps(refusal)

    # The longest row that there's room for, whose only text is in its last cell.
    file = heading + b"x".rjust(FILE_BYTES - len(heading), b",")
    refusal = admin.upload("studies/enter", file, status=400, names=dict(name="n"))
    assert "Row 2: This row has more cells than the heading." in json.dumps(refusal)


# A scene's relay takes a whole mail at once, so only this one can be caught in the middle.
def check_demotion_during_mail(admin, reviewer):
    contest_id, _, _ = enter(invite(admin, "ann", "analyst"))
    Relay.is_ready.clear()
    Relay.is_called.clear()
    offer = reviewer.call("judging/question", id=contest_id)["offer"]
    while offer:
        offer = reviewer.call("judging/judge", id=contest_id, number=offer["number"], verdict="suitable")

    assert Relay.is_called.wait(30)
    ann = next(person for person in admin.call("people/list") if person["name"] == "ann")
    admin.call("people/set_role", id=ann["id"], role="reviewer")
    Relay.is_ready.set()
    assert Relay.is_cut_off.wait(30) and not Relay.mails


def main(admin):
    random.seed(1)
    reviewer = invite(admin, "bo", "reviewer")
    check_studies(admin, reviewer)
    contests = [enter(admin) for _ in range(CONTESTS)]
    for contest in contests[:JUDGED]:
        judge_to_the_end(admin, reviewer, *contest)

    assert len(admin.call("contests/list")) == CONTESTS
    assert len(reviewer.call("judging/queue")) == CONTESTS - JUDGED
    check_demotion_during_mail(admin, reviewer)


relay = socketserver.ThreadingTCPServer(("127.0.0.1", 0), Relay)
relay.daemon_threads = True
Relay.is_ready.set()
threading.Thread(target=relay.serve_forever, daemon=True).start()

run_with_server(main, SMTP=f"127.0.0.1:{relay.server_address[1]}", MAIL_FROM="app@example.com",
                SITE_URL="https://app.example")
