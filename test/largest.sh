#!/bin/sh
# Starts the built server with no data, and has families make the largest and the slowest calendars
# that a day allows. Changes are saved one at a time, so no call may take a second.
# `run_scenarios`, near the end, lists the calendars, and each is described where it's made.
exec python3 - <<'END'
import calendar, concurrent.futures, datetime, json, os, random, re, socket, subprocess, tempfile, time, urllib.request, uuid

# The app's limits.
DAILY_ALLOWANCE = 40
MAX_WAITING = 20
MAX_YEARLY_NIGHTS = 150
MAX_NIGHTS = 62  # in a swap, or in a holiday's turn
LONGEST_NOTE = "é" * 500
LONGEST_NAME = "🎄" * 40

# Ann spends three of hers on the calendar, the invitation and the first pattern.
ANNS_ALLOWANCE = DAILY_ALLOWANCE - 3

# A calendar begins up to two weeks from today, so this many of its weeks are within two years.
WEEKS_TO_PLAN = 102
LATE_NIGHTS = 8  # at the end of those, for BusyDay to draw from

ANN, BO = "first", "second"  # their homes
WEEKS = ["first", "second", "third", "fourth", "last"]
FRIDAY = 5

port = int(os.environ["PORT"])
today = datetime.date.today()
monday = today + datetime.timedelta(days=14 - today.weekday())  # Every calendar begins then.
leap_days = [datetime.date(year, 2, 29) for year in range(monday.year, monday.year + 44) if calendar.isleap(year)]
slowest = {}


# Calling the server

def wait_for(find):
    for _ in range(300):
        if found := find():
            return found
        time.sleep(0.1)
    raise TimeoutError("the server didn't get that far")

def is_listening():
    with socket.socket() as probe:
        return probe.connect_ex(("127.0.0.1", port)) == 0

class Person:
    def __init__(self, name):
        self.cookie = ""
        form = dict(name=name, email=f"{name}@example.com", password="a-long-password")
        already_logged = len(open(log).read())
        self.call("account/join", **form, code=None)
        mail = wait_for(lambda: re.search(r"mail: +(\w+-\w+-\w+)\n", open(log).read()[already_logged:]))
        self.call("account/join", **form, code=mail[1])

    def call(self, path, **arguments):
        headers = {"content-type": "application/json", "idempotency-key": str(uuid.uuid4()), "cookie": self.cookie}
        request = urllib.request.Request(f"http://127.0.0.1:{port}/_calls/{path}", json.dumps(arguments).encode(), headers)
        began = time.monotonic()
        try:
            with urllib.request.urlopen(request, timeout=30) as reply:
                self.cookie = "; ".join(c.split(";")[0] for c in reply.headers.get_all("set-cookie", [])) or self.cookie
                return json.loads(reply.read() or "null")
        finally:
            took = time.monotonic() - began
            slowest[path] = max(took, slowest.get(path, 0))
            assert took < 1, f"{path} took {took:.1f} s"

def details(zone="UTC"):
    return dict(names=dict(children="Mia", first="Ann", second="Bo"), zone=zone)

# Two parents who have agreed a first pattern. The name sets their accounts apart from the others'.
class Family:
    def __init__(self, name, cycle=[ANN] * 4 + [BO] * 3):
        self.ann, self.bo = Person(f"ann-{name}"), Person(f"bo-{name}")
        self.id = self.ann.call("families/start", details=details())
        self.call(self.ann, "invitations/send", role="parent", to=f"bo-{name}@example.com")
        self.bo.call("invitations/accept", seen=self.bo.call("invitations/received")[0])
        self.agree(self.ann, pattern(cycle), LONGEST_NOTE)

    def call(self, parent, path, **arguments):
        return parent.call(path, family_id=self.id, **arguments)

    def propose(self, author, terms, note=""):
        return self.call(author, "proposals/propose", terms=terms, replaces=None, note=note)

    def impact_of(self, parent, id):
        return self.call(parent, "proposals/review", id=id)["impact"]

    # Returns the figures that the other parent accepted.
    def agree(self, author, terms, note=""):
        other, id = self.bo if author is self.ann else self.ann, self.propose(author, terms, note)
        impact = self.impact_of(other, id)
        self.call(other, "proposals/accept", id=id, seen=impact, reply="")
        return impact

    def review_all(self, parent):
        return self.call(parent, "proposals/review_all")

    def accept_all(self, parent, seen, reply=""):
        return self.call(parent, "proposals/accept_all", seen=seen, reply=reply)

# Another family saves during each of Ann's presses. She presses twice: with figures that agree
# nothing, and with the true ones. Returns what was listed.
def accept_all_beside(neighbors, family):
    def press(seen):
        with concurrent.futures.ThreadPoolExecutor() as pool:
            pressed = pool.submit(family.accept_all, family.ann, seen)
            time.sleep(0.005)
            id = neighbors.propose(neighbors.ann, pattern([ANN] * 6 + [BO]))
            neighbors.call(neighbors.ann, "proposals/withdraw", id=id)
            return pressed.result()["agreed"]

    listed = family.review_all(family.ann)
    assert press([dict(it, obstacle=None, impact=dict(it["impact"], periods=[])) for it in listed]) == 0
    assert press(listed) == sum("obstacle" not in it for it in listed)
    return listed


# Writing terms

def night(days):
    return monday + datetime.timedelta(days=days)

def pattern(cycle, starts=monday):
    return {"pattern": dict(starts=str(starts), cycle=cycle)}

def swap(homes_by_night):
    return {"swap": [dict(night=str(date), to=home) for date, home in homes_by_night.items()]}

def holiday(timing, nights=1, home=ANN, name="Visit"):
    return {"holiday": dict(name=name, nights=nights, timing=timing, home=home, alternates=False)}

def ending(position, first_night):
    return {"holiday_end": {"holiday": position, "from": first_night}}

def once(date):
    return dict(once=str(date))

def by_date(date):
    return dict(by_date=str(date))

def by_weekday(week, weekday, month, first_year, nights_before=0):
    return dict(by_weekday=[dict(nights_before=nights_before, week=week, weekday=weekday, month=month), first_year])

# Four weeks in which Bo has just the night that falls on that day.
def cycle_with_only(day):
    return [BO if i == (day - monday).days % 28 else ANN for i in range(28)]

# Yearly holidays that give Ann every night on the leap day's weekday, apart from a fifth one in
# February. In each of the first `long_months`, one holiday of 15 nights does the work of three.
def holidays_around(leap_day, long_months=0):
    for month in range(1, 13):
        weeks = WEEKS[:4] if month == 2 else WEEKS
        lengths = dict.fromkeys(weeks, 1)
        if month <= long_months:
            lengths["first"] = 15
            del lengths["second"], lengths["third"]
        first_year = monday.year + (month <= monday.month)
        for week, nights in lengths.items():
            yield holiday(by_weekday(week, leap_day.isoweekday(), month, first_year), nights)


# The largest of each thing

# A day's worth of the largest swaps, each spread over two years. A pattern then breaks up every stay
# that they touch.
def largest_swaps():
    family = Family("swaps")
    mondays = [night(7 * week) for week in [*range(MAX_NIGHTS - 1), WEEKS_TO_PLAN - 1]]
    homes = [BO, ANN] * (ANNS_ALLOWANCE // 2)
    for home in homes:
        [period] = family.agree(family.ann, swap(dict.fromkeys(mondays, home)), LONGEST_NOTE)["periods"]
        assert period["after"][home]["nights"] - period["before"][home]["nights"] == MAX_NIGHTS, period
    assert len(family.call(family.ann, "calendar/get")["agreements"]) == 1 + len(homes)

    impact = family.agree(family.bo, pattern([BO] * 4 + [ANN] * 3))
    assert impact["broken_stays"] == [dict(stay=dict(home=ANN, first=str(date), nights=4), nights_lost=3) for date in mondays], impact

# Yearly holidays that total 150 nights, the longest two of which clash. One of those is then ended.
def largest_holidays():
    family = Family("holidays")

    def before_a_friday(week, month, nights, home):
        first_year = today.year + 1 + (month < today.month)
        return holiday(by_weekday(week, FRIDAY, month, first_year, nights_before=6), nights, home, LONGEST_NAME)

    bos = family.agree(family.ann, before_a_friday("last", 6, MAX_NIGHTS, BO), LONGEST_NOTE)
    assert [it["stay"]["nights"] >= MAX_NIGHTS for it in bos["long_stays"]] == [True] * 4, bos
    anns = family.agree(family.ann, before_a_friday("last", 6, MAX_NIGHTS, ANN), LONGEST_NOTE)
    [clash] = anns["moved_from_holidays"]
    assert len(clash["nights"]) == 4 * MAX_NIGHTS, clash
    for i in range(MAX_YEARLY_NIGHTS - 2 * MAX_NIGHTS):
        week, month = ["first", "third", "second"][i // 12], 1 + i % 12
        family.agree(family.ann, before_a_friday(week, month, 1, ANN), LONGEST_NOTE)
    family.agree(family.ann, pattern([BO] * 4 + [ANN, BO, ANN]), LONGEST_NOTE)
    ended = family.agree(family.ann, ending(2, bos["periods"][0]["turn"]["first"]), LONGEST_NOTE)
    assert [it["turn"]["nights"] for it in ended["periods"]] == [MAX_NIGHTS] * 4, ended

# One press accepts 20 of the largest proposals, each of which changes the next one's figures.
def largest_list():
    family = Family("list")
    count = 11  # Each swap takes every 11th night, so that between them they move them all.
    swaps = [swap({night(days): BO if days % 7 < 4 else ANN for days in range(first, MAX_NIGHTS * count, count)}) for first in range(count)]
    holidays = [holiday(once(night(80 * i)), MAX_NIGHTS, name=LONGEST_NAME) for i in range(8)]
    for terms in [*swaps, pattern([BO] * 4 + [ANN] * 3), *holidays]:
        family.propose(family.ann, terms, LONGEST_NOTE)
    listed = family.review_all(family.bo)
    assert family.accept_all(family.bo, listed, LONGEST_NOTE) == dict(agreed=MAX_WAITING, passed_over=[])
    for it in listed:
        assert family.impact_of(family.ann, it["id"]) == it["impact"], it

# These are read during a change, and only the size of a request limits them.
def longest_texts():
    family = Family("texts")
    text = "".join(chr(0x4e00 + i % 20_000) for i in range(300_000))
    family.call(family.ann, "invitations/cancel", address=f"a@{text}.com")
    for path, arguments in [
        ("invitations/send", dict(family_id=family.id, role="caregiver", to=f"a@{text}.com")),
        ("families/start", dict(details=details(zone=text))),
    ]:
        try:
            family.ann.call(path, **arguments)
            raise AssertionError(f"{path} took it")
        except urllib.error.HTTPError as refusal:
            assert json.load(refusal)["kind"] == "invalid"


# The slowest to work out

# Holidays leave Bo no night until a February 29 that's some forty years off. He then spends the rest
# of his allowance on holidays inside that stay.
def stay_of_forty_years(neighbors):
    leap_day = leap_days[-1]
    family = Family("forty-years", cycle_with_only(leap_day))
    holidays = list(holidays_around(leap_day))
    anns, bos = holidays[:ANNS_ALLOWANCE - 1], holidays[ANNS_ALLOWANCE - 1:]
    for terms in anns:
        family.agree(family.ann, terms, LONGEST_NOTE)
    for terms in bos:
        family.propose(family.bo, terms)
        family.accept_all(family.ann, family.review_all(family.ann))
    waiting = DAILY_ALLOWANCE - len(bos)
    for day in range(1, waiting + 1):
        family.propose(family.bo, holiday(by_date(datetime.date(monday.year + 1, 3, day))))

    listed = accept_all_beside(neighbors, family)
    assert [it.get("obstacle") for it in listed] == [None] * waiting
    stay = listed[-1]["impact"]["periods"][-1]["after"][BO]["longest_away"]
    assert datetime.date.fromisoformat(stay["first"]) + datetime.timedelta(days=stay["nights"]) == leap_day, stay

# Two parents spend all of a day's allowance on drawn terms. Bo keeps 20 of his for last, and leaves
# them for Ann to answer. Swaps keep off the weekday of `spared_day`, which is left to the holidays,
# and agreed patterns keep to the cycle, so a night's home is known without asking the server. The
# name seeds the draws, and gives the leap day that Bo is left with, if any, and the list's kind.
class BusyDay:
    def __init__(self, name, cycle, spared_day, yearly_nights=1, yearly_home=ANN):
        self.family, self.cycle, self.random = Family(name, cycle), cycle, random.Random(name)
        self.authors = [self.family.ann] * ANNS_ALLOWANCE + [self.family.bo] * (DAILY_ALLOWANCE - MAX_WAITING)
        self.yearly_nights, self.yearly_home = yearly_nights, yearly_home
        self.swapped, self.endings = {}, []

        # The early nights are kept for a list of one-night swaps. Every other swap has a late one, and
        # the list's holidays begin on one, so that they reach as far ahead as can be planned.
        nights = [date for days in range(7 * WEEKS_TO_PLAN + 1) if (date := night(days)).weekday() != spared_day.weekday()]
        self.early, self.middle, self.late = nights[:MAX_WAITING], nights[MAX_WAITING:-LATE_NIGHTS], nights[-LATE_NIGHTS:]

    def draw(self, kind):
        late = self.random.choice([date for date in self.late if (date.month, date.day) != (2, 29)])
        match kind:
            case "night": return self.swap_of([self.early.pop(0)])
            case "swap": return self.swap_of(sorted(self.random.sample(self.middle, MAX_NIGHTS - 1)) + [late])
            case "pattern": return pattern(self.cycle, starts=night(len(self.cycle) * self.random.randrange(3)))
            case "opposite": return pattern(self.cycle[::-1])
            case "once": return holiday(once(late), MAX_NIGHTS)
            case "yearly": return holiday(by_date(late), self.yearly_nights, self.yearly_home)
            case "ending": return self.random.choice(self.endings)

    def swap_of(self, nights):
        homes = {date: self.swapped.get(str(date), self.cycle[(date - monday).days % len(self.cycle)]) for date in nights}
        return swap({date: BO if home == ANN else ANN for date, home in homes.items()})

    # These come straight after the first pattern. Each can then be ended from its second turn, if
    # that's soon enough.
    def agree_holidays(self, holidays):
        for position, terms in enumerate(holidays, start=1):
            second_turn = self.family.agree(self.authors.pop(), terms)["periods"][1]["turn"]["first"]
            if second_turn <= str(self.late[-1]):
                self.endings.append(ending(position, second_turn))

    def agree_swaps_and_patterns(self, keeping=0):
        while len(self.authors) > keeping:
            terms = self.draw(self.random.choice(["swap", "swap", "swap", "pattern"]))
            self.family.agree(self.authors.pop(), terms)
            self.swapped.update({move["night"]: move["to"] for move in terms.get("swap", [])})

    def leave_swaps_open(self):
        while self.authors:
            self.family.propose(self.authors.pop(), self.draw("swap"))

    def end_with_a_full_list(self, kind, neighbors):
        for _ in range(MAX_WAITING):
            self.family.propose(self.family.bo, self.draw(kind))
        assert len(accept_all_beside(neighbors, self.family)) == MAX_WAITING

# The homes alternate every night, which makes the most stays.
def shortest_stays(kind, neighbors):
    day = BusyDay(f"none-{kind}", [ANN, BO] * 14, spared_day=monday)
    day.agree_swaps_and_patterns()
    day.end_with_a_full_list(kind, neighbors)

# Every write checks the swaps that are open, so Ann leaves hers for Bo's small ones to pass.
def most_open_swaps(neighbors):
    day = BusyDay("none-night", [ANN, BO] * 14, spared_day=monday)
    day.agree_swaps_and_patterns(keeping=MAX_WAITING)
    day.leave_swaps_open()
    day.end_with_a_full_list("night", neighbors)

# Bo's only night is a February 29 that's soon enough for a holiday's fourth turn to reach the stay
# after it, which can last for centuries. One long holiday is the fewest that the allowance needs, and
# leaves room in the 150 nights for the largest yearly one.
def stay_of_centuries(kind, neighbors):
    leap_day = leap_days[1]
    day = BusyDay(f"{leap_day}-{kind}", cycle_with_only(leap_day), spared_day=leap_day, yearly_nights=MAX_NIGHTS, yearly_home=BO)
    day.agree_holidays(holidays_around(leap_day, long_months=1))
    day.end_with_a_full_list(kind, neighbors)

# Bo's only night is a February 29 some forty years off. Five long holidays are the most that leave
# room in the 150 nights for a list of short ones, and save some of the allowance for swaps.
def stay_of_decades(kind, neighbors):
    leap_day = leap_days[-1]
    day = BusyDay(f"{leap_day}-{kind}", cycle_with_only(leap_day), spared_day=leap_day)
    day.agree_holidays(holidays_around(leap_day, long_months=5))
    day.agree_swaps_and_patterns()
    day.end_with_a_full_list(kind, neighbors)


def run_scenarios():
    largest_swaps()
    largest_holidays()
    largest_list()
    longest_texts()

    neighbors = Family("neighbors")
    stay_of_forty_years(neighbors)
    most_open_swaps(neighbors)
    for kind in ["swap", "opposite", "once", "yearly"]:
        shortest_stays(kind, neighbors)
    for kind in ["swap", "pattern", "once", "yearly", "ending"]:
        stay_of_centuries(kind, neighbors)
        stay_of_decades(kind, neighbors)

with tempfile.TemporaryDirectory() as folder:
    log = f"{folder}/log"
    settings = dict(os.environ, SMTP="log", DATA=f"{folder}/data")
    server = subprocess.Popen([os.environ["PROGRAM"]], env=settings, stderr=open(log, "w"))
    try:
        wait_for(is_listening)
        run_scenarios()
        print(", ".join(f"{path} {took:.3f} s" for path, took in slowest.items()))
    except urllib.error.HTTPError as refusal:
        print(refusal.read().decode())
        raise
    finally:
        server.terminate()
        server.wait()
END
