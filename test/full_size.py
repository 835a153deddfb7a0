#!/usr/bin/env python3
# Runs two copies of the built server on one database. It sends the longest curve, and fills a
# sample with noisy runs through both copies at once. The answers are compared with a plain model
# in exact fractions. Then it releases and corrects that sample, and races releases with uploads
# and corrections, and corrections with registrations.
import csv, io, json, math, os, random, secrets, subprocess, time, urllib.error, urllib.request
from concurrent.futures import ThreadPoolExecutor
from fractions import Fraction

TOKEN = secrets.token_hex(16)
PORTS = [int(os.environ["PORT"]), int(os.environ["PORT"]) + 1]
LEAST_SLOPE = 100


def fetch(path, body=None, copy=0, token=TOKEN):
    request = urllib.request.Request(
        f"http://127.0.0.1:{PORTS[copy]}{path}",
        data=None if body is None else json.dumps(body).encode(),
        headers={"authorization": f"Bearer {token}", "content-type": "application/json"},
    )
    with urllib.request.urlopen(request, timeout=60) as reply:
        return reply.read().decode("utf-8-sig")


def call(path, body=None, copy=0, token=TOKEN):
    return json.loads(fetch(path, body, copy, token), parse_float=Fraction)


# Returns "saved", or the code of a 409.
def ending(action, *arguments):
    try:
        action(*arguments)
        return "saved"
    except urllib.error.HTTPError as refused:
        assert refused.code == 409, refused
        return json.load(refused)["code"]


def wait_until_up(copy):
    for _ in range(300):
        try:
            return fetch("/healthz", copy=copy)
        except OSError:
            time.sleep(0.1)
    raise SystemExit("the server didn't start")


def exact(readings):
    return [{name: Fraction(str(value)) for name, value in each.items()} for each in readings]


def rounded(value, places):
    return Fraction(math.floor(value * 10**places + Fraction(1, 2)), 10**places)


def model_endpoint(readings):
    v, e = zip(*((each["volume_ml"], each["potential_mv"]) for each in exact(readings)))
    slope = [(e[i + 1] - e[i]) / (v[i + 1] - v[i]) for i in range(len(v) - 1)]
    second = {i: 2 * (slope[i] - slope[i - 1]) / (v[i + 1] - v[i - 1]) for i in range(1, len(slope))}
    signed = [i for i in second if second[i] != 0]
    changes = [i for i, j in zip(signed, signed[1:]) if second[i] * second[j] < 0]
    changes = [i for i in changes if slope[i] * second[i] > 0 and abs(slope[i]) >= LEAST_SLOPE]
    steepest = max(abs(slope[i]) for i in changes)
    ties = [i for i in changes if abs(slope[i]) == steepest]
    i = ties[len(ties) // 2]
    return rounded(v[i] + (v[i + 1] - v[i]) * second[i] / (second[i] - second[i + 1]), 4)


def noisy_curve(rng, count, center):
    step = 50 / count
    volumes = [round((i + rng.uniform(0, 0.5)) * step, 4) for i in range(count)]
    return [
        {"volume_ml": v, "potential_mv": round(250 * math.tanh(2 * (v - center)) + rng.gauss(0, 0.2), 3)}
        for v in volumes
    ]


def register(code, required):
    criteria = {"required_replicates": required, "spread_limit_percent": 1, "least_slope_mv_per_ml": LEAST_SLOPE}
    reaction = {"analyte_moles": 5, "titrant_moles": 2}
    return call("/samples", {"code": code, "analyte": "oxalate", **reaction, **criteria})["id"]


def upload(sample, number, readings, token=TOKEN):
    # A stronger titrant goes with a larger aliquot, so that the runs still agree.
    titrant, aliquot = [(0.02, 5), (0.04, 10), (0.1, 25)][number % 3]
    run = {"number": number, "titrant_mol_per_l": titrant, "aliquot_ml": aliquot, "readings": readings}
    reply = call(f"/samples/{sample}/runs", run, number % 2, token)
    endpoint = model_endpoint(readings)
    assert reply["endpoint_ml"] == endpoint, (reply, endpoint)
    assert reply["mol_per_l"] == rounded(Fraction(str(titrant)) * endpoint * 5 / (2 * aliquot), 9), reply
    return reply["mol_per_l"]


def check_longest_curve(rng):
    sample, readings = register("long", 3), noisy_curve(rng, 10_000, 25)
    upload(sample, 1, readings)
    assert call(f"/samples/{sample}/runs/1")["readings"] == exact(readings)

    # Both copies get another long curve at once, which differs only in its last reading.
    readings[-1]["potential_mv"] = 249

    def refusal(number):
        try:
            upload(sample, number, readings)
        except urllib.error.HTTPError as refused:
            return refused.code, json.load(refused)["code"]

    with ThreadPoolExecutor(8) as pool:
        refusals = [each for each in pool.map(refusal, range(2, 10)) if each]
    assert refusals == [(409, "same_readings")] * 7, refusals

    # Once they're excluded, an analyst may send one again only with another titrant and aliquot.
    for run in call(f"/samples/{sample}")["runs"]:
        call(f"/samples/{sample}/runs/{run['number']}/exclusion", {"reason": "bubble"})
    ann = hire("ann", "analyst")
    assert ending(upload, sample, run["number"] + 30, readings, ann) == "was_excluded"
    assert ending(upload, sample, run["number"] + 31, readings, ann) == "saved"


def check_fullest_sample(rng):
    sample = register("full", 3)
    curves = {n: noisy_curve(rng, 200, 25 if n % 20 else 26) for n in range(1, 201)}
    with ThreadPoolExecutor(16) as pool:
        values = dict(zip(curves, pool.map(lambda n: upload(sample, n, curves[n]), curves)))

        def exclude(n):
            call(f"/samples/{sample}/runs/{n}/exclusion", {"reason": "é" * 2000}, copy=n % 2)
            del values[n]

        list(pool.map(exclude, range(1, 151)))

    mean = sum(values.values()) / len(values)
    agreeing = [n for n, value in values.items() if abs(value - mean) / mean <= Fraction(1, 100)]
    reported = rounded(sum(values[n] for n in agreeing) / len(agreeing), 9)
    shown = call(f"/samples/{sample}")
    assert len(shown["runs"]) == 200 and len(agreeing) == 47
    assert shown["agreeing_runs"] == agreeing
    assert shown["decision"]["reported_mol_per_l"] == reported, shown["decision"]

    [line] = csv.DictReader(io.StringIO(fetch(f"/results.csv?day={shown['decided_at'][:10]}")))
    assert line["code"] == "full" and Fraction(line["reported_mol_per_l"]) == reported, line
    assert (line["agreeing_replicates"], line["required_replicates"]) == ("47", "3"), line
    return sample


def hire(name, role):
    account = call("/accounts", {"name": name, "role": role})["id"]
    return call(f"/accounts/{account}/token", {})["token"]


def checked(sample):
    shown = call(f"/samples/{sample}")
    value = float(shown["decision"]["reported_mol_per_l"])
    return {"reported_mol_per_l": value, "agreeing_runs": shown["agreeing_runs"][::-1]}


def release_rows(times):
    sheets = (fetch(f"/releases.csv?day={day}") for day in sorted({at[:10] for at in times}))
    return [row for sheet in sheets for row in csv.DictReader(io.StringIO(sheet))]


def check_fullest_releases(sample, qa):
    remark = "\U0001f9ea" * 2000
    body, times = {**checked(sample), "note": remark}, []
    for number in range(1, 51):
        call(f"/samples/{sample}/releases", body, number % 2, qa)
        reply = call(f"/samples/{sample}/releases/{number}/withdrawal", {"reason": remark}, 0, qa)
        assert reply["left_out_runs"] == [160, 180, 200], reply
        assert reply["excluded_runs"] == list(range(1, 151)), reply
        times += [reply["released_at"], reply["withdrawn_at"]]

    assert [each["number"] for each in call(f"/samples/{sample}")["releases"]] == list(range(1, 51))
    rows = release_rows(times)
    assert [(row["event"], row["at"]) for row in rows] == list(zip(["released", "withdrawn"] * 50, times))
    columns = "agreeing_count", "left_out_count", "excluded_count", "remark"
    assert {tuple(row[name] for name in columns) for row in rows} == {("47", "3", "150", remark)}
    return times


def correct(sample, code, copy, analyte="oxalate", reason="typo"):
    return call(f"/samples/{sample}/corrections", {"code": code, "analyte": analyte, "reason": reason}, copy)


# The longest corrections come through both copies at once, and change nothing else.
def check_fullest_corrections(sample, times):
    before, rows = call(f"/samples/{sample}"), release_rows(times)

    def longest(n):
        return correct(sample, chr(0x1F400 + n) * 100, n % 2, chr(0x1F500 + n) * 100, "\U0001f9ea" * 2000)

    with ThreadPoolExecutor(8) as pool:
        made = sorted(pool.map(longest, range(50)), key=lambda each: each["number"])
    assert [each["number"] for each in made] == list(range(1, 51))
    names = [(each["code"], each["analyte"]) for each in [before] + made]
    assert [(each["old_code"], each["old_analyte"]) for each in made] == names[:-1]

    code, analyte = names[-1]
    assert call(f"/samples/{sample}") == {**before, "code": code, "analyte": analyte, "corrections": made}
    assert release_rows(times) == rows


# Two samples are corrected to the code that a third is registered with, and then ask for each other's.
def check_code_races():
    for at in range(20):
        codes, wanted = [f"first {at}", f"second {at}"], f"wanted {at}"
        samples = [register(code, 2) for code in codes]

        def act(turn):
            time.sleep(0.005 * (turn != at % 4))
            return ending(correct, samples[turn], wanted, turn) if turn < 2 else ending(register, wanted, 2)

        with ThreadPoolExecutor(3) as pool:
            endings = list(pool.map(act, range(3)))
            assert sorted(endings) == ["code_taken", "code_taken", "saved"], endings
            codes = [wanted if end == "saved" else code for code, end in zip(codes, endings)]
            trades = pool.map(lambda turn: ending(correct, samples[turn], codes[1 - turn], turn), range(2))
            assert list(trades) == ["code_taken"] * 2

        for sample, code in zip(samples, codes):
            shown = call(f"/samples/{sample}")
            assert (shown["code"], len(shown["corrections"])) == (code, code == wanted), shown


# Each sample gets eight releases and a third run at once, through both copies.
def check_races(rng, qa):
    for at in range(20):
        sample, curves = register(f"race {at}", 2), [noisy_curve(rng, 200, 25) for _ in range(3)]
        upload(sample, 1, curves[0])
        upload(sample, 2, curves[1])
        body = checked(sample)

        def act(turn):
            if turn == at % 9:
                time.sleep(0.01 * (at % 2))
                return ending(upload, sample, 3, curves[2])
            time.sleep(0.01 * (1 - at % 2))
            return ending(call, f"/samples/{sample}/releases", body, turn % 2, qa)

        with ThreadPoolExecutor(9) as pool:
            releases = list(pool.map(act, range(9)))
        uploaded = releases.pop(at % 9)
        shown = call(f"/samples/{sample}")
        assert (uploaded, sorted(releases), shown["released"], len(shown["runs"])) in [
            ("released", ["already_released"] * 7 + ["saved"], True, 2),
            ("saved", ["result_changed"] * 8, False, 3),
        ], (uploaded, releases, shown)


# Each sample gets a release through one copy, and a correction through the other.
def check_renaming_races(rng, qa):
    for at in range(20):
        sample = register(f"old {at}", 1)
        upload(sample, 1, noisy_curve(rng, 200, 25))
        body = checked(sample)

        with ThreadPoolExecutor(2) as pool:
            released = pool.submit(call, f"/samples/{sample}/releases", body, 0, qa)
            time.sleep(0.001 * (at % 4))
            code = {"saved": f"new {at}", "released": f"old {at}"}[ending(correct, sample, f"new {at}", 1)]
        row = release_rows([released.result()["released_at"]])[-1]
        assert row["code"] == call(f"/samples/{sample}")["code"] == code, (row, code)


servers = [
    subprocess.Popen([os.environ["PROGRAM"]], env={**os.environ, "PORT": str(port), "ADMIN_TOKEN": TOKEN})
    for port in PORTS
]
try:
    wait_until_up(0)
    wait_until_up(1)
    check_longest_curve(random.Random(1))
    qa = hire("QA one", "supervisor")
    fullest = check_fullest_sample(random.Random(2))
    check_fullest_corrections(fullest, check_fullest_releases(fullest, qa))
    check_races(random.Random(3), qa)
    check_renaming_races(random.Random(4), qa)
    check_code_races()
finally:
    for server in servers:
        server.terminate()
        server.wait()
