#!/usr/bin/env python3
"""Runs the built server on a community that fills every quota, with texts of the greatest length."""
import json
import os
import subprocess
import time
import urllib.error
import urllib.parse
import urllib.request
from concurrent.futures import ThreadPoolExecutor

ADMIN = "the-admin-token-for-this-script"

# In each of 10 generations of 2,000, couples marry at a stride and have four children, so families
# are joined in many ways. People 1 to 12 are also all each other's siblings, which makes millions
# of paths. Terms 1 to 8 combine as numbers do modulo 8, so every path gives a term.
FILL = """
insert into person (id, entered_by, name, sex, birth_year)
  select n, 2, rpad('P' || n || ' ', 100, 'ḻ '), (array['female', 'male'])[1 + n % 2], 1800 + n / 100
  from generate_series(1, 20000) n;
select setval('person_id_seq', 20000);
insert into link (person_id, relation, relative_id)
  select a, 'sibling', b from generate_series(1, 12) a, generate_series(1, 12) b where a < b;
create temporary view couple as
  select g, c, 2000 * g + 1 + (2 * c * 333) % 2000 a, 2000 * g + 1 + ((2 * c + 1) * 333) % 2000 b
  from generate_series(0, 9) g, generate_series(0, 999) c;
insert into link (person_id, relation, relative_id)
  select least(a, b), 'spouse', greatest(a, b) from couple;
insert into link (person_id, relation, relative_id)
  select 2000 * (g + 1) + 4 * c + k, 'parent', unnest(array[a, b])
  from couple, generate_series(1, 4) k where g < 9 and c < 500;
insert into link (person_id, relation, relative_id)
  select a, 'sibling', b from generate_series(13, 20000) a, generate_series(a + 1, a + 3) b
  where (a - 1) / 4 = (b - 1) / 4;
insert into link (person_id, relation, relative_id)
  select n, 'sibling', n + 4 from generate_series(13, 20000) n
  limit 80000 - (select count(*) from link);
insert into term (spelling, meaning)
  select rpad('t' || n || ' ', 100, 'ŋ '), repeat('ŋ ', 250) from generate_series(1, 2000) n;
insert into rule (kind, relation, gives)
  values ('link', 'parent', 1), ('link', 'child', 7), ('link', 'sibling', 8), ('link', 'spouse', 4);
insert into rule (kind, first, second, gives)
  select 'combine', a, b, 1 + (a + b - 1) % 8 from generate_series(1, 8) a, generate_series(1, 8) b;
insert into rule (kind, first, second, gives)
  select 'combine', 9 + n % 1000, 9 + n / 1000, 9
  from generate_series(1, 20000 - (select count(*) from rule)) n;
insert into withheld_name (person_id, name, letters)
  select 1, rpad('w' || n, 100, 'ŋ'), convert_to(rpad('w' || n, 100, 'ŋ'), 'UTF8')
  from generate_series(1, 20000) n;
insert into withheld_name (person_id, name, letters)
  select id, name, convert_to(translate(name, 'Pḻ ', 'pl'), 'UTF8') from person where id < 20000;
analyze person, link, term, rule, withheld_name;
"""

# The search that gives up most often. People 101 to 499 are all each other's siblings, and 500 is
# linked only to 101. So there's one path, and a search of over 3 links runs out of tries.
DEAD_ENDS = """
delete from link;
insert into link (person_id, relation, relative_id)
  select a, 'sibling', b from generate_series(101, 499) a, generate_series(a + 1, 499) b;
insert into link (person_id, relation, relative_id) values (101, 'parent', 500);
"""

# The page that's slowest to screen. Each character is a word, and one form is as long as any can be.
MANY_WORDS = """
update term set spelling = rpad(id || ' ', 100, '각𝟏'), meaning = repeat('각𝟏', 250) where id <= 100;
insert into withheld_name (person_id, name, letters)
  values (1, repeat('각', 100), convert_to(normalize(repeat('각', 100), NFD), 'UTF8'));
"""

# 20,000 people with ordinary names, of whom every hundredth is withheld.
ORDINARY_NAMES = """
delete from withheld_name;
update person set name = (array['Nia', 'Ṉiall', 'Tania', 'Ŋaḻa', 'Ora-Nia'])[1 + id % 5]
  || ' Yuṟpiya ' || (array['Orel', 'Ma’ri', 'Korrel'])[1 + id % 3] || case id % 100 when 0 then ' Wen' else '' end;
insert into withheld_name (person_id, name, letters) values (100, 'Wen', 'wen');
"""

# The names that are slowest to look up, since each character is a word, and any run of them is as long as
# some withheld form.
LONG_NAMES = """
update person set name = repeat('각𝟏', 49) || 'ｚ' || id % 10 where id <> 100;
insert into withheld_name (person_id, name, letters)
  select 100, 'w' || n, convert_to(repeat('w', n), 'UTF8') from generate_series(1, 700) n;
"""


# A full list with the longest notes. Each preference but the last is passed over, so all are tried.
TIES = [{"kind": "term", "term_id": 2000 - n, "within": 12, "note": "각𝟏" * 250} for n in range(19)]
FULL_LIST = {"preferences": TIES + [{"kind": "term", "term_id": 8}]}


def call(token, method, path, body=None, status=200, key=None):
    request = urllib.request.Request(
        os.environ["URL"] + path,
        method=method,
        data=None if body is None else json.dumps(body).encode(),
        headers={"authorization": "Bearer " + token, "content-type": "application/json"},
    )
    if key:
        request.add_header("idempotency-key", key)
    started = time.monotonic()
    try:
        response = urllib.request.urlopen(request, timeout=60)
    except urllib.error.HTTPError as refusal:
        response = refusal
    text = response.read().decode()
    print(f"{time.monotonic() - started:5.2f}s {response.status} {method} {path}")
    assert response.status == status, text[:500]
    return json.loads(text) if text else None


def stop_server():
    if server:
        server.terminate()
        server.wait()


def start_server():
    global server
    stop_server()
    server = subprocess.Popen([os.environ["PROGRAM"]], env={**os.environ, "ADMIN_TOKEN": ADMIN})
    for _ in range(1200):
        try:
            return urllib.request.urlopen(os.environ["URL"] + "/healthz")
        except OSError:
            time.sleep(0.1)
    raise SystemExit("the server didn't start")


def look_up(token, name, **paging):
    return call(token, "GET", "/people?" + urllib.parse.urlencode({"name": name, **paging}))


def check_lookups(token, psql):
    subprocess.run(psql, input=ORDINARY_NAMES.encode(), check=True)
    wanted = [n for n in range(1, 20001) if n % 5 in (0, 1, 4) and n % 3 == 1 and n % 100]
    page, seconds = {"next": ""}, []
    for start in range(0, 500, 100):
        started = time.monotonic()
        page = look_up(token, "mari nia", after=page["next"])
        seconds.append(time.monotonic() - started)
        assert [person["id"] for person in page["items"]] == wanted[start : start + 100]
    # The best time is the one that other work on the machine affects least.
    assert min(seconds) < 1, seconds
    with ThreadPoolExecutor(16) as learners:
        for page in learners.map(lambda _: look_up(token, "wen"), range(16)):
            assert page == {"items": []}

    subprocess.run(psql, input=LONG_NAMES.encode(), check=True)
    page = look_up(token, "z7 " + "ｚ " * 48 + "7")
    assert [person["id"] for person in page["items"]] == list(range(7, 1000, 10))


def check():
    account = call(ADMIN, "POST", "/accounts", {"role": "custodian"}, 201)["id"]
    token = call(ADMIN, "POST", f"/accounts/{account}/token", status=201)["token"]
    # Each of these counts the table for its quota, so they conflict, and have to take turns.
    with ThreadPoolExecutor(16) as families:
        add = lambda n: call(token, "POST", "/people", {"name": f"Early {n}"}, 201)["id"]
        for person in list(families.map(add, range(48))):
            call(token, "DELETE", f"/people/{person}", status=204)

    psql = ["psql", "-q", "-v", "ON_ERROR_STOP=1", os.environ["DATABASE_URL"]]
    subprocess.run(psql, input=FILL.encode(), check=True)

    # Those withheld names are as an older build saved them, so this is the largest upgrade.
    start_server()
    call(token, "PATCH", "/terms/1", {"meaning": "ḻ P19999 " + "ḻ " * 46}, 204)
    assert call(token, "GET", "/terms?limit=1")["items"][0]["meaning"] is None

    for method, path, body in [
        ("POST", "/people", {"name": "Extra"}),
        ("POST", "/links", {"person_id": 20000, "relation": "parent", "relative_id": 18001}),
        ("POST", "/terms", {"spelling": "extra"}),
        ("POST", "/rules", {"kind": "same_term", "second": 1}),
        ("PUT", "/withheld/20000", {"also": ["Extra"]}),
    ]:
        assert call(token, method, path, body, 409)["code"] == "over_quota"

    call(token, "PATCH", "/terms/2000", {"spelling": "ḻ" * 50}, 204)
    assert call(token, "POST", "/terms", {"spelling": "l\u0331" * 50}, 409)["code"] == "duplicate"
    call(token, "PATCH", "/terms/1999", {"spelling": "l\u0331" * 50}, 409)
    assert "withheld" in call(token, "DELETE", "/people/1", status=409)["error"]
    assert "a rule" in call(token, "DELETE", "/terms/9", status=409)["error"]
    call(token, "DELETE", "/withheld/1", {"also": ["a"] * 13_000}, 400)

    assert call(token, "GET", "/people/20000")["name"].startswith("P20000")
    call(token, "PUT", "/withheld/20000", {}, 204)
    assert call(token, "GET", "/people/20000")["name"] is None
    for path in ["/people", "/links", "/terms", "/rules", "/withheld"]:
        assert len(call(token, "GET", path)["items"]) == 100

    assert look_up(token, "p") == {"items": []}

    question = "/people/10001/calls/10002"
    with ThreadPoolExecutor(4) as learners:
        answers = list(learners.map(lambda _: call(token, "GET", question), range(4)))
    assert answers.count(answers[0]) == 4 and answers[0]["outcome"] == "several_terms"
    assert "P1000" not in json.dumps(answers[0])

    call(token, "PUT", "/rulings/10001/10002", {"term_id": 8, "note": "ŋ " * 250}, 204)
    assert call(token, "GET", question)["outcome"] == "settled"
    assert len(call(token, "GET", "/rulings")["items"]) == 1

    assert call(token, "GET", "/people/1/calls/2?max_links=12", status=422)["code"] == "too_many_paths"

    # With shorter paths there are few enough, and the direct link comes first.
    crowded = call(token, "GET", "/people/1/calls/2?max_links=6")["terms"][0]
    assert crowded["term"]["id"] == 8 and crowded["path_count"] > 30_000

    # With no max_links, the service finds that length by itself.
    fitted = call(token, "GET", "/people/1/calls/2")
    assert (fitted["max_links"], fitted["is_cut_short"]) == (6, True) and fitted["terms"][0] == crowded
    call(token, "GET", "/people/1/calls/2?max_links=7", status=422)

    # A full list chooses among those paths, and changes nothing else.
    call(token, "PUT", "/preferences", FULL_LIST, 204)
    assert call(token, "GET", "/preferences") == FULL_LIST
    preferred = call(token, "GET", "/people/1/calls/2")
    assert (preferred["outcome"], preferred["terms"]) == ("preferred", [crowded])
    assert (preferred["max_links"], preferred["is_cut_short"]) == (6, True)
    assert preferred["preference"] == {"position": 20, "kind": "term", "term_id": 8}
    assert preferred["set_aside"] == [each["term"] for each in fitted["terms"][1:]]
    call(token, "PUT", "/rulings/1/2", {"term_id": fitted["terms"][-1]["term"]["id"]}, 204)
    assert call(token, "GET", "/people/1/calls/2")["outcome"] == "settled"

    lists = [{"preferences": TIES[n:]} for n in range(8)]
    with ThreadPoolExecutor(8) as custodians:
        list(custodians.map(lambda each: call(token, "PUT", "/preferences", each, 204), lists))
    assert call(token, "GET", "/preferences") in lists

    subprocess.run(psql, input=DEAD_ENDS.encode(), check=True)
    with ThreadPoolExecutor(4) as learners:
        for answer in learners.map(lambda _: call(token, "GET", "/people/101/calls/500"), range(4)):
            assert (answer["outcome"], answer["max_links"], answer["is_cut_short"]) == ("one_term", 3, True)
    call(token, "GET", "/people/101/calls/500?max_links=4", status=422)
    with ThreadPoolExecutor(4) as retries:
        list(retries.map(lambda _: call(token, "PUT", "/rulings/101/500", {"term_id": 1}, 204, key="k"), range(4)))
    assert "cut short at 3 links" in call(token, "PUT", "/rulings/101/500", {"term_id": 2}, 409)["error"]

    subprocess.run(psql, input=MANY_WORDS.encode(), check=True)
    assert call(token, "GET", "/terms")["items"][99]["meaning"] == "각𝟏" * 250
    call(token, "PUT", "/preferences", FULL_LIST, 204)
    assert call(token, "GET", "/preferences") == FULL_LIST

    # Person 1 has 20,000 forms from before accounts had a quota. Each request here is about 60 KB.
    saved = [f"w{n}".ljust(100, "ŋ") for n in range(1, 101)]
    call(token, "POST", "/withheld/1/release", {"also": saved}, 204)
    assert call(token, "GET", "/people/1")["name"] is None

    subprocess.run(psql, input=b"delete from withheld_name where person_id > 1 or name like 'w19%'", check=True)
    styled = [f"{n}".ljust(100, "ａ") for n in range(501)]
    for start in range(0, 500, 100):
        call(token, "PUT", "/withheld/1", {"also": styled[start : start + 100]}, 204)
    assert "500 forms" in call(token, "PUT", "/withheld/1", {"also": styled[500:]}, 409)["error"]
    call(token, "POST", "/withheld/1/release", {"also": styled[:100]}, 204)
    call(token, "PUT", "/withheld/1", {"also": styled[401:]}, 204)
    call(token, "PUT", "/withheld/1", {"also": ["a"] * 13_000}, 204)

    check_lookups(token, psql)


server = None
try:
    start_server()
    check()
finally:
    stop_server()
