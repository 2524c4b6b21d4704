#!/usr/bin/env python3
"""A release that counts differently mustn't start, if it would rewrite a closed week.

This starts builds of an edited copy of the project on two folders of data. It closes two weeks in
one, and the other is from a release that paid make-ups first. It takes some minutes, so the gate
doesn't run it.
"""
import contextlib, datetime, http.cookiejar, json, os, pathlib, shutil, socket, subprocess
import re, sys, tempfile, time, urllib.request, uuid

# Each is the data that it would rewrite, a file, some code in it, and what a later release might
# have there.
RECOUNTS = {
    "make-ups are paid first": (
        "new",
        "share/tally.stet",
        "min(max(0, @counted - @promised), @carried_in)",
        "min(@counted, @carried_in)",
    ),
    "make-ups are paid last in the earlier weeks too": (
        "earlier",
        "share/tally.stet",
        ":make_ups => min(@counted, @carried_in)",
        ":make_ups => min(max(0, @counted - @promised), @carried_in)",
    ),
    "the earlier weeks' order is forgotten": (
        "earlier",
        "src/standings.stet",
        "if db.is_open(week) { return :own_number }",
        "if db.station is not none { return :own_number }",
    ),
    "make-ups never lapse": (
        "new",
        "share/tally.stet",
        "max(0, @promised - (@counted - @made_up()))",
        "min(999, @left())",
    ),
    "fewer are shown as lapsed": (
        "new",
        "share/tally.stet",
        "{ @carried_in - @made_up() }",
        "{ max(0, @carried_in - @counted) }",
    ),
    "exactly the gap is too soon": (
        "new",
        "share/counting.stet",
        "last.instant < terms.gap",
        "last.instant <= terms.gap",
    ),
    "the hours take in their end": ("new", "share/terms.stet", "minute < span.end()", "minute <= span.end()"),
}

PROJECT = pathlib.Path(__file__).resolve().parent.parent
PASSWORD = "a-password"


def build(folder):
    subprocess.run(["stet", "build"], cwd=folder, check=True, capture_output=True)
    return folder / "tmp/main"


@contextlib.contextmanager
def serving(program, data, log):
    """Gives the server's address, or None if it stopped without serving."""
    with socket.socket() as probe:
        probe.bind(("127.0.0.1", 0))
        port = probe.getsockname()[1]
    url = f"http://127.0.0.1:{port}"
    settings = dict(PORT=str(port), DATA=str(data), SMTP="log")
    settings.update(ADMIN_EMAIL="admin@example.com", ADMIN_PASSWORD=PASSWORD)
    with log.open("w") as output:
        server = subprocess.Popen([program], env=os.environ | settings, stdout=output, stderr=output)
    try:
        wait_for(lambda: server.poll() is not None or is_healthy(url))
        yield url if server.poll() is None else None
    finally:
        server.terminate()
        server.wait()


def is_healthy(url):
    try:
        return urllib.request.urlopen(f"{url}/healthz", timeout=30).status == 200
    except OSError:
        return False


def wait_for(find):
    for _ in range(300):
        if found := find():
            return found
        time.sleep(0.1)
    sys.exit("timed out")


def client(url):
    opener = urllib.request.build_opener(urllib.request.HTTPCookieProcessor(http.cookiejar.CookieJar()))

    def call(export, **arguments):
        headers = {"Content-Type": "application/json", "Origin": url, "Idempotency-Key": str(uuid.uuid4())}
        request = urllib.request.Request(f"{url}/_calls/{export}", json.dumps(arguments).encode(), headers)
        return json.loads(opener.open(request, timeout=30).read() or "null")

    return call


def close_two_weeks(url, log):
    """Tires are promised 3 a week. None is read in the first, and 2 count in the second."""
    admin, ann = client(url), client(url)
    admin("account/sign_in", email="admin@example.com", password=PASSWORD)
    admin("people/invite", name="Ann", email="ann@example.com", role="reporter")
    code = wait_for(lambda: re.search(r"reset#([\w.-]+)", log.read_text()))[1]
    ann("reset/set_password", code=code, password=PASSWORD)
    ann("account/sign_in", email="ann@example.com", password=PASSWORD)

    admin("station/set_up", chosen={"name": "KTRF", "zone": "UTC"}, weeks_ago=2)
    week = admin("station/today")["first_week"]
    terms = {"per_week": 3, "days": ["monday"], "hours": [{"from": "06:00", "until": "10:00"}], "gap": 30}
    details = {"name": "Tires", "script": ""}
    tires = admin("sponsors/add", sponsor={"details": details, "promise": {"week": week, "terms": terms}})

    second_monday = datetime.date(1969, 12, 29) + datetime.timedelta(weeks=week + 1)
    log_id = ann("logs/start", day=str(second_monday))
    for clock in ["07:00", "07:30", "10:00"]:
        ann("logs/add_mention", id=log_id, reading={"sponsor_id": tires, "time": clock})
    ann("logs/hand_in", seen=ann("log_views/one", id=log_id)["stamp"], note="")
    admin("review/accept", seen=admin("log_views/one", id=log_id)["stamp"])
    for closing in [week, week + 1]:
        admin("closing/close", seen=admin("closing/readiness", week=closing)["ready"])


def main(scratch):
    copy, log = scratch / "project", scratch / "log"
    shutil.copytree(PROJECT, copy, ignore=shutil.ignore_patterns(".git", "tmp", "out", "data"))
    shutil.copytree(PROJECT / "samples/make_ups_first", scratch / "earlier")
    with serving(build(copy), scratch / "new", log) as url:
        close_two_weeks(url, log)

    def outcome(data, file, code, replacement):
        source = (copy / file).read_text()
        assert source.count(code) == 1, f"{file} has changed, so bring this script up to date"
        (copy / file).write_text(source.replace(code, replacement))
        with serving(build(copy), scratch / data, log) as url:
            (copy / file).write_text(source)
            if url:
                return "started"
            return "refused" if "a closed week's screens show the results" in log.read_text() else "crashed"

    failures = [f"it wasn't refused though {name}" for name, edit in RECOUNTS.items() if outcome(*edit) != "refused"]
    for data in ["new", "earlier"]:
        if outcome(data, "share/tally.stet", "min(@counted, @carried_in)", "min(@carried_in, @counted)") != "started":
            failures.append(f"it didn't start on the {data} data, though it counts as before")
    sys.exit("\n".join(failures) or None)


with tempfile.TemporaryDirectory() as folder:
    main(pathlib.Path(folder))
