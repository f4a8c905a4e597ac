#!/bin/sh
# Starts the built server with no data, and has two parents agree as many of the largest swaps as a
# day allows, each spread over two years. A pattern then breaks up every stay that they touch. Two
# more agree a day's worth of yearly holidays, which total 150 nights, and end the longest. The next
# two accept 20 of the largest proposals with one press, each of which changes the next one's figures.
# The rest make what's slowest to work out, such as stays that last for decades, while another family
# saves. Changes are saved one at a time, so no call may take a second.
exec python3 - <<'END'
import calendar, concurrent.futures, datetime, json, os, random, re, socket, subprocess, tempfile, time, urllib.request, uuid

port = int(os.environ["PORT"])
today = datetime.date.today()
monday = today + datetime.timedelta(days=14 - today.weekday())
slowest = {}

def wait_for(find):
    for _ in range(300):
        if found := find():
            return found
        time.sleep(0.1)
    raise TimeoutError("the server didn't get that far")

def is_listening():
    with socket.socket() as probe:
        return probe.connect_ex(("127.0.0.1", port)) == 0

class Person:
    def __init__(self, name):
        self.cookie = ""
        form = dict(name=name, email=f"{name}@example.com", password="a-long-password")
        already_logged = len(open(log).read())
        self.call("account/join", **form, code=None)
        mail = wait_for(lambda: re.search(r"mail: +(\w+-\w+-\w+)\n", open(log).read()[already_logged:]))
        self.call("account/join", **form, code=mail[1])

    def call(self, path, **arguments):
        headers = {"content-type": "application/json", "idempotency-key": str(uuid.uuid4()), "cookie": self.cookie}
        request = urllib.request.Request(f"http://127.0.0.1:{port}/_calls/{path}", json.dumps(arguments).encode(), headers)
        began = time.monotonic()
        try:
            with urllib.request.urlopen(request, timeout=30) as reply:
                self.cookie = "; ".join(c.split(";")[0] for c in reply.headers.get_all("set-cookie", [])) or self.cookie
                return json.loads(reply.read() or "null")
        finally:
            took = time.monotonic() - began
            slowest[path] = max(took, slowest.get(path, 0))
            assert took < 1, f"{path} took {took:.1f} s"

def start_family(first, second, cycle=["first"] * 4 + ["second"] * 3):
    ann, bo = Person(first), Person(second)
    family = ann.call("families/start", details=dict(names=dict(children="Mia", first="Ann", second="Bo"), zone="UTC"))
    ann.call("invitations/send", family_id=family, role="parent", to=f"{second}@example.com")
    bo.call("invitations/accept", seen=bo.call("invitations/received")[0])

    def agree(terms):
        id = ann.call("proposals/propose", family_id=family, terms=terms, replaces=None, note="é" * 500)
        impact = bo.call("proposals/review", family_id=family, id=id)["impact"]
        bo.call("proposals/accept", family_id=family, id=id, seen=impact, reply="")
        return impact

    agree({"pattern": dict(starts=str(monday), cycle=cycle)})
    return ann, bo, family, agree

def swap():
    ann, bo, family, agree = start_family("ann", "bo")
    mondays = [monday + datetime.timedelta(weeks=week) for week in [*range(61), 101]]
    for home in ["second", "first"] * 18:
        [period] = agree({"swap": [dict(night=str(night), to=home) for night in mondays]})["periods"]
        assert period["after"][home]["nights"] - period["before"][home]["nights"] == 62, period
    assert len(ann.call("calendar/get", family_id=family)["agreements"]) == 37

    opposite = {"pattern": dict(starts=str(monday), cycle=["second"] * 4 + ["first"] * 3)}
    id = bo.call("proposals/propose", family_id=family, terms=opposite, replaces=None, note="")
    impact = ann.call("proposals/review", family_id=family, id=id)["impact"]
    assert impact["broken_stays"] == [dict(stay=dict(home="first", first=str(night), nights=4), nights_lost=3) for night in mondays], impact
    ann.call("proposals/accept", family_id=family, id=id, seen=impact, reply="")

def take_holidays():
    _, _, _, agree = start_family("cy", "di")

    def holiday(month, week, nights, home):
        rule = dict(nights_before=6, week=week, weekday=5, month=month)
        timing = dict(by_weekday=[rule, today.year + 1 + (month < today.month)])
        return agree({"holiday": dict(name="🎄" * 40, nights=nights, timing=timing, home=home, alternates=False)})

    impact = holiday(6, "last", 62, "second")
    assert [it["stay"]["nights"] >= 62 for it in impact["long_stays"]] == [True] * 4, impact
    [clash] = holiday(6, "last", 62, "first")["moved_from_holidays"]
    assert len(clash["nights"]) == 4 * 62, clash
    for i in range(26):
        holiday(1 + i % 12, ["first", "third", "second"][i // 12], 1, "first")
    agree({"pattern": dict(starts=str(monday), cycle=["second"] * 4 + ["first", "second", "first"])})
    ending = agree({"holiday_end": {"holiday": 2, "from": impact["periods"][0]["turn"]["first"]}})
    assert [it["turn"]["nights"] for it in ending["periods"]] == [62] * 4, ending

def accept_all():
    ann, bo, family, _ = start_family("ed", "flo")

    def night(days):
        return str(monday + datetime.timedelta(days=days))

    def holiday(timing, days):
        return {"holiday": dict(name="🎄" * 40, nights=62, timing={timing: night(days)}, home="first", alternates=False)}

    swaps = [[dict(night=night(days), to="second" if days % 7 < 4 else "first") for days in range(first, 62 * 11, 11)] for first in range(11)]
    pattern = {"pattern": dict(starts=night(0), cycle=["second"] * 4 + ["first"] * 3)}
    for terms in [*({"swap": moves} for moves in swaps), pattern, *(holiday("once", 80 * i) for i in range(8))]:
        ann.call("proposals/propose", family_id=family, terms=terms, replaces=None, note="é" * 500)
    listed = bo.call("proposals/review_all", family_id=family)
    assert bo.call("proposals/accept_all", family_id=family, seen=listed, reply="é" * 500) == dict(agreed=20, passed_over=[])
    for it in listed:
        assert ann.call("proposals/review", family_id=family, id=it["id"])["impact"] == it["impact"], it

# The press is made twice: with figures that agree nothing, and with the true ones.
def review_and_accept_all(parent, family, neighbor):
    def press(seen):
        with concurrent.futures.ThreadPoolExecutor() as pool:
            pressed = pool.submit(parent.call, "proposals/accept_all", family_id=family, seen=seen, reply="")
            time.sleep(0.005)
            neighbor()
            return pressed.result()["agreed"]

    listed = parent.call("proposals/review_all", family_id=family)
    assert press([dict(it, obstacle=None, impact=dict(it["impact"], periods=[])) for it in listed]) == 0
    assert press(listed) == sum("obstacle" not in it for it in listed)
    return listed

def start_neighbor():
    ann, _, family, _ = start_family("gus", "hal")
    terms = {"pattern": dict(starts=str(monday), cycle=["first"] * 6 + ["second"])}

    def save():
        id = ann.call("proposals/propose", family_id=family, terms=terms, replaces=None, note="")
        ann.call("proposals/withdraw", family_id=family, id=id)

    return save

def holiday(timing, home="first", nights=1):
    return {"holiday": dict(name="Visit", nights=nights, timing=timing, home=home, alternates=False)}

def by_weekday(day, week, month):
    first_year = monday.year + (month <= monday.month)
    return dict(by_weekday=[dict(nights_before=0, week=week, weekday=day.isoweekday(), month=month), first_year])

# Four weeks in which the second home has just the night that falls on that day.
def cycle_with_only(day):
    return ["second" if i == (day - monday).days % 28 else "first" for i in range(28)]

weeks = ["first", "second", "third", "fourth", "last"]
leap_days = [datetime.date(year, 2, 29) for year in range(monday.year, monday.year + 44) if calendar.isleap(year)]

# Holidays take every night from Bo but a fifth Wednesday of February, or whichever weekday is latest.
def stay_for_forty_years(neighbor):
    day = leap_days[-1]
    ann, bo, family, agree = start_family("ida", "jo", cycle_with_only(day))
    holidays = [holiday(by_weekday(day, week, month)) for month in range(1, 13) for week in weeks if (week, month) != ("last", 2)]
    for terms in holidays[:36]:
        agree(terms)
    for terms in holidays[36:]:
        bo.call("proposals/propose", family_id=family, terms=terms, replaces=None, note="")
        ann.call("proposals/accept_all", family_id=family, seen=ann.call("proposals/review_all", family_id=family), reply="")
    for date in range(1, 18):
        terms = holiday(dict(by_date=f"{monday.year + 1}-03-{date:02}"))
        bo.call("proposals/propose", family_id=family, terms=terms, replaces=None, note="")

    listed = review_and_accept_all(ann, family, neighbor)
    assert [it.get("obstacle") for it in listed] == [None] * 17
    stay = listed[-1]["impact"]["periods"][-1]["after"]["second"]["longest_away"]
    assert datetime.date.fromisoformat(stay["first"]) + datetime.timedelta(days=stay["nights"]) == day, stay

# Two parents spend all of a day's allowance, and leave 20 proposals of one kind for Ann to answer.
# With a `leap_day`, they first take every night from Bo but a February 29. If that one is soon, a
# holiday's fourth turn reaches the stay after it, which can last for centuries.
def spend_the_day(leap_day, kind, neighbor):
    name = f"{leap_day}-{kind}".lower()
    draw, is_soon = random.Random(name), leap_day == leap_days[1]
    cycle = cycle_with_only(leap_day) if leap_day else ["first", "second"] * 14
    ann, bo, family, _ = start_family(f"ann-{name}", f"bo-{name}", cycle)
    authors, endings, swapped = [ann] * 37 + [bo] * 20, [], {}

    # Swaps keep off the holidays' weekday, and patterns keep to the cycle, so a swapped night's home is known.
    day = leap_day or monday
    nights = [night for days in range(715) if (night := monday + datetime.timedelta(days=days)).weekday() != day.weekday()]

    def propose(author, terms):
        return author.call("proposals/propose", family_id=family, terms=terms, replaces=None, note="")

    def agree(terms):
        author = authors.pop()
        other, id = bo if author is ann else ann, propose(author, terms)
        impact = other.call("proposals/review", family_id=family, id=id)["impact"]
        other.call("proposals/accept", family_id=family, id=id, seen=impact, reply="")
        swapped.update({move["night"]: move["to"] for move in terms.get("swap", [])})
        if "holiday" in terms and (first := impact["periods"][1]["turn"]["first"]) <= str(nights[-1]):
            endings.append({"holiday_end": {"holiday": id, "from": first}})

    def swap_of(chosen):
        homes = [swapped.get(str(night), cycle[(night - monday).days % 28]) for night in chosen]
        return {"swap": [dict(night=str(night), to="second" if home == "first" else "first") for night, home in zip(chosen, homes)]}

    def draw_terms(kind):
        late = draw.choice([night for night in nights[-8:] if (night.month, night.day) != (2, 29)])
        match kind:
            case "night": return swap_of([nights.pop(0)])
            case "swap": return swap_of(sorted(draw.sample(nights[20:-8], 61)) + [late])
            case "pattern": return {"pattern": dict(starts=str(monday + datetime.timedelta(weeks=4 * draw.randrange(3))), cycle=cycle)}
            case "opposite": return {"pattern": dict(starts=str(monday), cycle=cycle[::-1])}
            case "once": return holiday(dict(once=str(late)), nights=62)
            case "yearly": return holiday(dict(by_date=str(late)), *(["second", 62] if is_soon else []))
            case "ending": return draw.choice(endings)

    # Fifteen nights take three of a month's weekdays with one proposal.
    for month in range(1, 13) if leap_day else []:
        is_long = month <= (1 if is_soon else 5)
        if is_long:
            agree(holiday(by_weekday(day, "first", month), nights=15))
        for week in weeks[3 if is_long else 0:4 if month == 2 else 5]:
            agree(holiday(by_weekday(day, week, month)))

    # Every write checks the swaps that are open, so Ann leaves hers for Bo's small ones to pass.
    while len(authors) > (20 if kind == "night" else 0):
        agree(draw_terms(draw.choice(["swap", "swap", "swap", "pattern"])))
    for author in authors:
        propose(author, draw_terms("swap"))
    for _ in range(20):
        propose(bo, draw_terms(kind))
    assert len(review_and_accept_all(ann, family, neighbor)) == 20

# These are read during a change, and only the size of a request limits them.
def send_the_longest_texts():
    ann, _, family, _ = start_family("kit", "lou")
    text = "".join(chr(0x4e00 + i % 20_000) for i in range(300_000))
    settings = dict(names=dict(children="Mia", first="Ann", second="Bo"), zone="UTC")
    ann.call("invitations/cancel", family_id=family, address=f"a@{text}.com")
    for path, arguments in [
        ("invitations/send", dict(family_id=family, role="caregiver", to=f"a@{text}.com")),
        ("families/start", dict(details=dict(settings, zone=text))),
    ]:
        try:
            ann.call(path, **arguments)
            raise AssertionError(f"{path} took it")
        except urllib.error.HTTPError as refusal:
            assert json.load(refusal)["kind"] == "invalid"

with tempfile.TemporaryDirectory() as folder:
    log = f"{folder}/log"
    settings = dict(os.environ, SMTP="log", DATA=f"{folder}/data")
    server = subprocess.Popen([os.environ["PROGRAM"]], env=settings, stderr=open(log, "w"))
    try:
        wait_for(is_listening)
        swap()
        take_holidays()
        accept_all()
        send_the_longest_texts()
        neighbor = start_neighbor()
        stay_for_forty_years(neighbor)
        for kind in ["night", "swap", "opposite", "once", "yearly"]:
            spend_the_day(None, kind, neighbor)
        for kind in ["swap", "pattern", "once", "yearly", "ending"]:
            spend_the_day(leap_days[1], kind, neighbor)
            spend_the_day(leap_days[-1], kind, neighbor)
        print(", ".join(f"{path} {took:.3f} s" for path, took in slowest.items()))
    except urllib.error.HTTPError as refusal:
        print(refusal.read().decode())
        raise
    finally:
        server.terminate()
        server.wait()
END
