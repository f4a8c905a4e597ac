#!/bin/sh
# Starts the built server with no data, and has two parents agree as many of the largest swaps as a
# day allows, each spread over two years. A pattern then breaks up every stay that they touch. Two
# more agree a day's worth of yearly holidays, which total 150 nights, and end the longest. The next
# two accept 20 of the largest proposals with one press, each of which changes the next one's figures.
# The rest make stays that last for decades, and their calls are timed while another family saves.
exec python3 - <<'END'
import calendar, concurrent.futures, datetime, json, os, re, socket, subprocess, tempfile, time, urllib.request, uuid

port = int(os.environ["PORT"])
today = datetime.date.today()
monday = today + datetime.timedelta(days=14 - today.weekday())

def wait_for(find):
    for _ in range(300):
        if found := find():
            return found
        time.sleep(0.1)
    raise TimeoutError("the server didn't get that far")

def is_listening():
    with socket.socket() as probe:
        return probe.connect_ex(("127.0.0.1", port)) == 0

class Person:
    def __init__(self, name):
        self.cookie = ""
        form = dict(name=name, email=f"{name}@example.com", password="a-long-password")
        already_logged = len(open(log).read())
        self.call("account/join", **form, code=None)
        mail = wait_for(lambda: re.search(r"mail: +(\w+-\w+-\w+)\n", open(log).read()[already_logged:]))
        self.call("account/join", **form, code=mail[1])

    def call(self, path, **arguments):
        headers = {"content-type": "application/json", "idempotency-key": str(uuid.uuid4()), "cookie": self.cookie}
        request = urllib.request.Request(f"http://127.0.0.1:{port}/_calls/{path}", json.dumps(arguments).encode(), headers)
        with urllib.request.urlopen(request, timeout=30) as reply:
            self.cookie = "; ".join(c.split(";")[0] for c in reply.headers.get_all("set-cookie", [])) or self.cookie
            return json.loads(reply.read() or "null")

def start_family(first, second, cycle=["first"] * 4 + ["second"] * 3):
    ann, bo = Person(first), Person(second)
    family = ann.call("families/start", details=dict(names=dict(children="Mia", first="Ann", second="Bo"), zone="UTC"))
    ann.call("invitations/send", family_id=family, role="parent", to=f"{second}@example.com")
    bo.call("invitations/accept", seen=bo.call("invitations/received")[0])

    def agree(terms):
        id = ann.call("proposals/propose", family_id=family, terms=terms, replaces=None, note="é" * 500)
        impact = bo.call("proposals/review", family_id=family, id=id)["impact"]
        bo.call("proposals/accept", family_id=family, id=id, seen=impact, reply="")
        return impact

    agree({"pattern": dict(starts=str(monday), cycle=cycle)})
    return ann, bo, family, agree

def swap():
    ann, bo, family, agree = start_family("ann", "bo")
    mondays = [monday + datetime.timedelta(weeks=week) for week in [*range(61), 101]]
    for home in ["second", "first"] * 18:
        [period] = agree({"swap": [dict(night=str(night), to=home) for night in mondays]})["periods"]
        assert period["after"][home]["nights"] - period["before"][home]["nights"] == 62, period
    assert len(ann.call("calendar/get", family_id=family)["agreements"]) == 37

    opposite = {"pattern": dict(starts=str(monday), cycle=["second"] * 4 + ["first"] * 3)}
    id = bo.call("proposals/propose", family_id=family, terms=opposite, replaces=None, note="")
    impact = ann.call("proposals/review", family_id=family, id=id)["impact"]
    assert impact["broken_stays"] == [dict(stay=dict(home="first", first=str(night), nights=4), nights_lost=3) for night in mondays], impact
    ann.call("proposals/accept", family_id=family, id=id, seen=impact, reply="")

def take_holidays():
    _, _, _, agree = start_family("cy", "di")

    def holiday(month, week, nights, home):
        rule = dict(nights_before=6, week=week, weekday=5, month=month)
        timing = dict(by_weekday=[rule, today.year + 1 + (month < today.month)])
        return agree({"holiday": dict(name="🎄" * 40, nights=nights, timing=timing, home=home, alternates=False)})

    impact = holiday(6, "last", 62, "second")
    assert [it["stay"]["nights"] >= 62 for it in impact["long_stays"]] == [True] * 4, impact
    [clash] = holiday(6, "last", 62, "first")["moved_from_holidays"]
    assert len(clash["nights"]) == 4 * 62, clash
    for i in range(26):
        holiday(1 + i % 12, ["first", "third", "second"][i // 12], 1, "first")
    agree({"pattern": dict(starts=str(monday), cycle=["second"] * 4 + ["first", "second", "first"])})
    ending = agree({"holiday_end": {"holiday": 2, "from": impact["periods"][0]["turn"]["first"]}})
    assert [it["turn"]["nights"] for it in ending["periods"]] == [62] * 4, ending

def accept_all():
    ann, bo, family, _ = start_family("ed", "flo")

    def night(days):
        return str(monday + datetime.timedelta(days=days))

    def holiday(timing, days):
        return {"holiday": dict(name="🎄" * 40, nights=62, timing={timing: night(days)}, home="first", alternates=False)}

    swaps = [[dict(night=night(days), to="second" if days % 7 < 4 else "first") for days in range(first, 62 * 11, 11)] for first in range(11)]
    pattern = {"pattern": dict(starts=night(0), cycle=["second"] * 4 + ["first"] * 3)}
    for terms in [*({"swap": moves} for moves in swaps), pattern, *(holiday("once", 80 * i) for i in range(8))]:
        ann.call("proposals/propose", family_id=family, terms=terms, replaces=None, note="é" * 500)
    listed = bo.call("proposals/review_all", family_id=family)
    assert bo.call("proposals/accept_all", family_id=family, seen=listed, reply="é" * 500) == dict(agreed=20, passed_over=[])
    for it in listed:
        assert ann.call("proposals/review", family_id=family, id=it["id"])["impact"] == it["impact"], it

def in_a_second(person, path, **arguments):
    began = time.monotonic()
    answer = person.call(path, **arguments)
    took = time.monotonic() - began
    print(f"{path} took {took:.3f} s")
    assert took < 1, f"{path} took {took:.1f} s"
    return answer

# The press is made twice: with figures that agree nothing, and with the true ones.
def review_and_accept_all(parent, family, neighbor):
    def press(seen):
        with concurrent.futures.ThreadPoolExecutor() as pool:
            pressed = pool.submit(in_a_second, parent, "proposals/accept_all", family_id=family, seen=seen, reply="")
            time.sleep(0.005)
            neighbor()
            return pressed.result()["agreed"]

    listed = in_a_second(parent, "proposals/review_all", family_id=family)
    assert press([dict(it, impact=dict(it["impact"], periods=[])) for it in listed]) == 0
    assert press(listed) == sum(it["obstacle"] is None for it in listed)
    return listed

def start_neighbor():
    ann, _, family, _ = start_family("gus", "hal")
    terms = {"pattern": dict(starts=str(monday), cycle=["first"] * 6 + ["second"])}
    return lambda: in_a_second(ann, "proposals/propose", family_id=family, terms=terms, replaces=None, note="")

def holiday(timing, home="first", nights=1):
    return {"holiday": dict(name="Visit", nights=nights, timing=timing, home=home, alternates=False)}

def by_weekday(day, week, month):
    first_year = monday.year + (month <= monday.month)
    return dict(by_weekday=[dict(nights_before=0, week=week, weekday=day.isoweekday(), month=month), first_year])

# Four weeks in which the second home has just the night that falls on that day.
def cycle_with_only(day):
    return ["second" if i == (day - monday).days % 28 else "first" for i in range(28)]

weeks = ["first", "second", "third", "fourth", "last"]
leap_days = [datetime.date(year, 2, 29) for year in range(monday.year, monday.year + 44) if calendar.isleap(year)]

# Holidays take every night from Bo but a fifth Wednesday of February, or whichever weekday is latest.
def stay_for_forty_years(neighbor):
    day = leap_days[-1]
    ann, bo, family, agree = start_family("ida", "jo", cycle_with_only(day))
    holidays = [holiday(by_weekday(day, week, month)) for month in range(1, 13) for week in weeks if (week, month) != ("last", 2)]
    for terms in holidays[:36]:
        agree(terms)
    for terms in holidays[36:]:
        bo.call("proposals/propose", family_id=family, terms=terms, replaces=None, note="")
        ann.call("proposals/accept_all", family_id=family, seen=ann.call("proposals/review_all", family_id=family), reply="")
    for date in range(1, 18):
        terms = holiday(dict(by_date=f"{monday.year + 1}-03-{date:02}"))
        bo.call("proposals/propose", family_id=family, terms=terms, replaces=None, note="")

    listed = review_and_accept_all(ann, family, neighbor)
    assert [it["obstacle"] for it in listed] == [None] * 17
    stay = listed[-1]["impact"]["periods"][-1]["after"]["second"]["longest_away"]
    assert datetime.date.fromisoformat(stay["first"]) + datetime.timedelta(days=stay["nights"]) == day, stay

with tempfile.TemporaryDirectory() as folder:
    log = f"{folder}/log"
    settings = dict(os.environ, SMTP="log", DATA=f"{folder}/data")
    server = subprocess.Popen([os.environ["PROGRAM"]], env=settings, stderr=open(log, "w"))
    try:
        wait_for(is_listening)
        swap()
        take_holidays()
        accept_all()
        neighbor = start_neighbor()
        stay_for_forty_years(neighbor)
    except urllib.error.HTTPError as refusal:
        print(refusal.read().decode())
        raise
    finally:
        server.terminate()
        server.wait()
END
