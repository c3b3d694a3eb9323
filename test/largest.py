#!/usr/bin/env python3
# Walks 100 troupes along 100 stops in the built server, until every arrival and departure up to
# stop 90 is logged. Then a check-in, a board and a log each have to take under a tenth of a second.
# So do holding and releasing everyone, both there and on the way, at stop 50.
import concurrent.futures, http.client, json, os, statistics, subprocess, time

PORT = int(os.environ["PORT"])
EMAIL, PASSWORD = "admin@example.com", "a-long-password"


class Client:
    def __init__(self, cookies=""):
        self.connection = http.client.HTTPConnection("127.0.0.1", PORT, timeout=60)
        self.cookies = cookies

    def call(self, export, **arguments):
        headers = {"Content-Type": "application/json", "Cookie": self.cookies}
        self.connection.request("POST", f"/_calls/{export}", json.dumps(arguments), headers)
        reply = self.connection.getresponse()
        body = reply.read()
        assert reply.status == 200, (export, reply.status, body)
        if given := reply.headers.get_all("Set-Cookie"):
            self.cookies = "; ".join(cookie.split(";")[0] for cookie in given)
        return json.loads(body or "null")


def signed_in():
    for _ in range(300):
        try:
            client = Client()
            client.call("account/sign_in", email=EMAIL, password=PASSWORD)
            return client
        except ConnectionRefusedError:
            time.sleep(0.1)
    raise SystemExit("the server didn't start")


def timed(call):
    began = time.perf_counter()
    reply = call()
    return time.perf_counter() - began, reply


def check_speed(title, call):
    check_median(title, [timed(lambda: call(place))[0] for place in range(100)])


def check_median(title, seconds):
    median = statistics.median(seconds)
    print(f"{title}: {1000 * median:.1f} ms, and {1000 * max(seconds):.1f} ms at worst")
    assert median < 0.1, f"{title} is too slow"


def check_everyone(admin, id, stop):
    def holds():
        troupes = admin.call("board/get", id=id)["troupes"]
        return [troupe["hold"] for troupe in troupes if troupe.get("hold")]

    holding, releasing = [], []
    for _ in range(20):
        seconds, counts = timed(lambda: admin.call("everyone/hold", id=id, note="雨" * 200))
        holding.append(seconds)
        assert counts["newly_held"] == 100, counts
        assert [hold["stop"] + 1 for hold in holds()] == [stop] * 100

        hold_ids = [hold["id"] for hold in holds()]
        seconds, released = timed(lambda: admin.call("everyone/release", id=id, hold_ids=hold_ids))
        releasing.append(seconds)
        assert released == 100 and holds() == [], released

    check_median(f"holding everyone at stop {stop}", holding)
    check_median(f"releasing everyone at stop {stop}", releasing)


def run():
    admin = signed_in()
    admin_id = admin.call("people/list")[0]["id"]
    settings = {"name": "Largest", "day": "2027-03-01", "allowed_gap": 1}
    id = admin.call("processions/create", settings=settings)
    route = [admin.call("stops/add", id=id, details={"name": f"Temple {n}"}) for n in range(100)]
    line = [
        admin.call("troupes/add", id=id, details={"name": f"Troupe {n}", "marshal_id": admin_id})
        for n in range(100)
    ]
    summary = admin.call("board/get", id=id)["summary"]
    admin.call("processions/set_phase", seen=summary, phase="under_way")

    # Returns a new client, since the last one's connection may have timed out by then.
    def send_from_everyone(reports):
        def walk(troupe_id):
            marshal = Client(admin.cookies)
            for report in reports:
                marshal.call("reports/check_in", troupe_id=troupe_id, report=report)

        with concurrent.futures.ThreadPoolExecutor(20) as marshals:
            list(marshals.map(walk, line))
        return Client(admin.cookies)

    moves = [{move: stop_id} for stop_id in route[:90] for move in ["arrived", "left"]]
    admin = send_from_everyone(moves[:99])
    check_everyone(admin, id, 50)

    admin = send_from_everyone(moves[99:])
    check_ins = [{"troupe_id": troupe_id, "report": {"arrived": route[90]}} for troupe_id in line]
    check_speed("a check-in", lambda n: admin.call("reports/check_in", **check_ins[n]))
    check_speed("a board", lambda _: admin.call("board/get", id=id))
    check_speed("a troupe's log", lambda n: admin.call("logs/of_troupe", id=id, troupe_id=line[n]))
    check_speed("a temple's log", lambda n: admin.call("logs/at_stop", id=id, stop_id=route[n]))
    check_everyone(admin, id, 91)

    for troupe_id in line:
        visits = admin.call("logs/of_troupe", id=id, troupe_id=troupe_id)
        times = [visit.get(move) for visit in visits for move in ["arrived", "left"]]
        assert all(times[:181]) and times[181:] == [None] * 19, times


environment = {**os.environ, "ADMIN_EMAIL": EMAIL, "ADMIN_PASSWORD": PASSWORD}
with open("server.log", "w") as log:
    server = subprocess.Popen([os.environ["PROGRAM"]], env=environment, stdout=log, stderr=log)
    try:
        run()
    finally:
        server.kill()
        server.wait()
