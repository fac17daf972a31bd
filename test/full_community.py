#!/usr/bin/env python3
"""Runs the built server on a community that fills every quota, with texts of the greatest length.

`check` runs the steps in order on one database. Each starts with `need`, to say what it takes from the earlier ones.
"""
import json
import os
import subprocess
import time
import urllib.error
import urllib.parse
import urllib.request
from concurrent.futures import ThreadPoolExecutor

ADMIN = "the-admin-token-for-this-script"

# In each of 10 generations of 2,000, couples marry at a stride and have four children, so families
# are joined in many ways. People 1 to 12 are also all each other's siblings, which makes millions
# of paths. Terms 1 to 8 combine as numbers do modulo 8, so every path gives a term.
FILL = """
insert into person (id, entered_by, name, sex, birth_year)
  select n, 2, rpad('P' || n || ' ', 100, 'ḻ '), (array['female', 'male'])[1 + n % 2], 1800 + n / 100
  from generate_series(1, 20000) n;
select setval('person_id_seq', 20000);
insert into link (person_id, relation, relative_id)
  select a, 'sibling', b from generate_series(1, 12) a, generate_series(1, 12) b where a < b;
create temporary view couple as
  select g, c, 2000 * g + 1 + (2 * c * 333) % 2000 a, 2000 * g + 1 + ((2 * c + 1) * 333) % 2000 b
  from generate_series(0, 9) g, generate_series(0, 999) c;
insert into link (person_id, relation, relative_id)
  select least(a, b), 'spouse', greatest(a, b) from couple;
insert into link (person_id, relation, relative_id)
  select 2000 * (g + 1) + 4 * c + k, 'parent', unnest(array[a, b])
  from couple, generate_series(1, 4) k where g < 9 and c < 500;
insert into link (person_id, relation, relative_id)
  select a, 'sibling', b from generate_series(13, 20000) a, generate_series(a + 1, a + 3) b
  where (a - 1) / 4 = (b - 1) / 4;
insert into link (person_id, relation, relative_id)
  select n, 'sibling', n + 4 from generate_series(13, 20000) n
  limit 80000 - (select count(*) from link);
insert into term (spelling, meaning)
  select rpad('t' || n || ' ', 100, 'ŋ '), repeat('ŋ ', 250) from generate_series(1, 2000) n;
insert into rule (kind, relation, gives)
  values ('link', 'parent', 1), ('link', 'child', 7), ('link', 'sibling', 8), ('link', 'spouse', 4);
insert into rule (kind, first, second, gives)
  select 'combine', a, b, 1 + (a + b - 1) % 8 from generate_series(1, 8) a, generate_series(1, 8) b;
insert into rule (kind, first, second, gives)
  select 'combine', 9 + n % 1000, 9 + n / 1000, 9
  from generate_series(1, 20000 - (select count(*) from rule)) n;
insert into withheld_name (person_id, name, letters)
  select 1, rpad('w' || n, 100, 'ŋ'), convert_to(rpad('w' || n, 100, 'ŋ'), 'UTF8')
  from generate_series(1, 20000) n;
insert into withheld_name (person_id, name, letters)
  select id, name, convert_to(translate(name, 'Pḻ ', 'pl'), 'UTF8') from person where id < 20000;
analyze person, link, term, rule, withheld_name;
"""

# The search that gives up most often. People 101 to 499 are all each other's siblings, and 500 is
# linked only to 101. So there's one path, and a search of over 3 links runs out of tries.
DEAD_ENDS = """
delete from link;
insert into link (person_id, relation, relative_id)
  select a, 'sibling', b from generate_series(101, 499) a, generate_series(a + 1, 499) b;
insert into link (person_id, relation, relative_id) values (101, 'parent', 500);
"""

# The page that's slowest to screen. Each character is a word, and one form is as long as any can be.
MANY_WORDS = """
update term set spelling = rpad(id || ' ', 100, '각𝟏'), meaning = repeat('각𝟏', 250) where id <= 100;
insert into withheld_name (person_id, name, letters)
  values (1, repeat('각', 100), convert_to(normalize(repeat('각', 100), NFD), 'UTF8'));
"""

# 20,000 people with ordinary names, of whom every hundredth is withheld.
ORDINARY_NAMES = """
delete from withheld_name;
update person set name = (array['Nia', 'Ṉiall', 'Tania', 'Ŋaḻa', 'Ora-Nia'])[1 + id % 5]
  || ' Yuṟpiya ' || (array['Orel', 'Ma’ri', 'Korrel'])[1 + id % 3] || case id % 100 when 0 then ' Wen' else '' end;
insert into withheld_name (person_id, name, letters) values (100, 'Wen', 'wen');
"""

# The names that are slowest to look up, since each character is a word, and any run of them is as long as
# some withheld form.
LONG_NAMES = """
update person set name = repeat('각𝟏', 49) || 'ｚ' || id % 10 where id <> 100;
insert into withheld_name (person_id, name, letters)
  select 100, 'w' || n, convert_to(repeat('w', n), 'UTF8') from generate_series(1, 700) n;
"""

# Makes room under the quota of 20,000 rows for 500 styled forms, which take two rows each. It releases everyone but
# person 1, and drops those of person 1's forms whose number starts with 19, which is over 1,100 of them.
MAKE_ROOM = "delete from withheld_name where person_id > 1 or name like 'w19%'"

# A full list with the longest notes. Each preference but the last is passed over, so all are tried.
TIES = [{"kind": "term", "term_id": 2000 - n, "within": 12, "note": "각𝟏" * 250} for n in range(19)]
FULL_LIST = {"preferences": TIES + [{"kind": "term", "term_id": 8}]}


def call(token, method, path, body=None, status=200, key=None):
    request = urllib.request.Request(
        os.environ["URL"] + path,
        method=method,
        data=None if body is None else json.dumps(body).encode(),
        headers={"authorization": "Bearer " + token, "content-type": "application/json"},
    )
    if key:
        request.add_header("idempotency-key", key)
    started = time.monotonic()
    try:
        response = urllib.request.urlopen(request, timeout=60)
    except urllib.error.HTTPError as refusal:
        response = refusal
    text = response.read().decode()
    print(f"{time.monotonic() - started:5.2f}s {response.status} {method} {path}")
    assert response.status == status, text[:500]
    return json.loads(text) if text else None


def stop_server():
    if server:
        server.terminate()
        server.wait()


def start_server():
    global server
    stop_server()
    server = subprocess.Popen([os.environ["PROGRAM"]], env={**os.environ, "ADMIN_TOKEN": ADMIN})
    for _ in range(1200):
        try:
            return urllib.request.urlopen(os.environ["URL"] + "/healthz")
        except OSError:
            time.sleep(0.1)
    raise SystemExit("the server didn't start")


def look_up(token, name, **paging):
    return call(token, "GET", "/people?" + urllib.parse.urlencode({"name": name, **paging}))


def run_sql(statements):
    psql = ["psql", "-qAt", "-v", "ON_ERROR_STOP=1", os.environ["DATABASE_URL"]]
    return subprocess.run(psql, input=statements.encode(), stdout=subprocess.PIPE, check=True).stdout.decode().strip()


def need(*states):
    for what, condition in states:
        assert run_sql(f"select {condition}") == "t", f"this step needs {what}"


# What a step may need, each with the SQL that tests for it.
NO_PEOPLE = ("no people", "count(*) = 0 from person")
ALL_PEOPLE = ("FILL's people", "count(*) = 20000 from person")
ALL_LINKS = ("FILL's links", "count(*) = 80000 from link")
ALL_RULES = ("FILL's terms and rules", "count(*) = 20000 from rule")
OLD_FORMS = ("FILL's 20,000 forms for person 1", "count(*) = 20000 from withheld_name where name like 'w%'")
ONE_NAME_SHOWN = ("all but person 20000 withheld", "count(distinct person_id) = 19999 from withheld_name")
NO_NAME_SHOWN = ("everyone withheld", "count(distinct person_id) = 20000 from withheld_name")
NO_PREFERENCES = ("no preferences", "count(*) = 0 from preference")
NO_RULINGS = ("no rulings", "count(*) = 0 from ruling")
NO_RULING_FOR_1 = ("no ruling for person 1", "count(*) = 0 from ruling where speaker_id = 1")
NO_FORMS_LISTED = ("no forms that count against an account", "count(listed_by) = 0 from withheld_name")
ROOM_FOR_FORMS = ("room for 501 styled forms", "count(*) + 2 * 501 <= 20000 from withheld_name")


def add_custodian():
    account = call(ADMIN, "POST", "/accounts", {"role": "custodian"}, 201)["id"]
    assert account == 2, "FILL's people are entered by account 2"
    return call(ADMIN, "POST", f"/accounts/{account}/token", status=201)["token"]


def check_people_entered_at_once(token):
    need(NO_PEOPLE)
    # Each of these counts the table for its quota, so they conflict, and have to take turns.
    with ThreadPoolExecutor(16) as families:
        add = lambda n: call(token, "POST", "/people", {"name": f"Early {n}"}, 201)["id"]
        for person in list(families.map(add, range(48))):
            call(token, "DELETE", f"/people/{person}", status=204)


def fill_and_check_upgrade(token):
    need(NO_PEOPLE)
    run_sql(FILL)

    # Those withheld names are as an older build saved them, so this is the largest upgrade.
    start_server()
    call(token, "PATCH", "/terms/1", {"meaning": "ḻ P19999 " + "ḻ " * 46}, 204)
    assert call(token, "GET", "/terms?limit=1")["items"][0]["meaning"] is None


def check_quotas(token):
    need(ALL_PEOPLE, ALL_LINKS, ALL_RULES, OLD_FORMS)
    for method, path, body in [
        ("POST", "/people", {"name": "Extra"}),
        ("POST", "/links", {"person_id": 20000, "relation": "parent", "relative_id": 18001}),
        ("POST", "/terms", {"spelling": "extra"}),
        ("POST", "/rules", {"kind": "same_term", "second": 1}),
        ("PUT", "/withheld/20000", {"also": ["Extra"]}),
    ]:
        assert call(token, method, path, body, 409)["code"] == "over_quota"


def check_other_refusals(token):
    need(ALL_RULES, OLD_FORMS)
    call(token, "PATCH", "/terms/2000", {"spelling": "ḻ" * 50}, 204)
    assert call(token, "POST", "/terms", {"spelling": "l\u0331" * 50}, 409)["code"] == "duplicate"
    call(token, "PATCH", "/terms/1999", {"spelling": "l\u0331" * 50}, 409)
    assert "withheld" in call(token, "DELETE", "/people/1", status=409)["error"]
    assert "a rule" in call(token, "DELETE", "/terms/9", status=409)["error"]
    call(token, "DELETE", "/withheld/1", {"also": ["a"] * 13_000}, 400)


def check_own_name_past_the_quota(token):
    need(ONE_NAME_SHOWN, OLD_FORMS)
    assert call(token, "GET", "/people/20000")["name"].startswith("P20000")
    call(token, "PUT", "/withheld/20000", {}, 204)
    assert call(token, "GET", "/people/20000")["name"] is None


def check_pages(token):
    need(NO_NAME_SHOWN, ALL_LINKS, ALL_RULES)
    for path in ["/people", "/links", "/terms", "/rules", "/withheld"]:
        assert len(call(token, "GET", path)["items"]) == 100

    assert look_up(token, "p") == {"items": []}


def check_question_and_ruling(token):
    need(NO_NAME_SHOWN, ALL_LINKS, ALL_RULES, NO_PREFERENCES, NO_RULINGS)
    question = "/people/10001/calls/10002"
    with ThreadPoolExecutor(4) as learners:
        answers = list(learners.map(lambda _: call(token, "GET", question), range(4)))
    assert answers.count(answers[0]) == 4 and answers[0]["outcome"] == "several_terms"
    assert "P1000" not in json.dumps(answers[0])

    call(token, "PUT", "/rulings/10001/10002", {"term_id": 8, "note": "ŋ " * 250}, 204)
    assert call(token, "GET", question)["outcome"] == "settled"
    assert len(call(token, "GET", "/rulings")["items"]) == 1


def check_crowded_question(token):
    """Asks about two of FILL's twelve siblings, and returns the answer's terms."""
    need(ALL_LINKS, ALL_RULES, NO_PREFERENCES, NO_RULING_FOR_1)
    assert call(token, "GET", "/people/1/calls/2?max_links=12", status=422)["code"] == "too_many_paths"

    # With shorter paths there are few enough, and the direct link comes first.
    crowded = call(token, "GET", "/people/1/calls/2?max_links=6")["terms"][0]
    assert crowded["term"]["id"] == 8 and crowded["path_count"] > 30_000

    # With no max_links, the service finds that length by itself.
    fitted = call(token, "GET", "/people/1/calls/2")
    assert (fitted["max_links"], fitted["is_cut_short"]) == (6, True) and fitted["terms"][0] == crowded
    call(token, "GET", "/people/1/calls/2?max_links=7", status=422)
    return fitted["terms"]


def check_full_preferences(token, crowded_terms):
    """A full list chooses among the crowded question's terms, and changes nothing else."""
    need(ALL_LINKS, ALL_RULES, NO_RULING_FOR_1)
    call(token, "PUT", "/preferences", FULL_LIST, 204)
    assert call(token, "GET", "/preferences") == FULL_LIST
    preferred = call(token, "GET", "/people/1/calls/2")
    assert (preferred["outcome"], preferred["terms"]) == ("preferred", crowded_terms[:1])
    assert (preferred["max_links"], preferred["is_cut_short"]) == (6, True)
    assert preferred["preference"] == {"position": 20, "kind": "term", "term_id": 8}
    assert preferred["set_aside"] == [each["term"] for each in crowded_terms[1:]]
    call(token, "PUT", "/rulings/1/2", {"term_id": crowded_terms[-1]["term"]["id"]}, 204)
    assert call(token, "GET", "/people/1/calls/2")["outcome"] == "settled"


def check_preferences_put_at_once(token):
    need(ALL_RULES)
    lists = [{"preferences": TIES[n:]} for n in range(8)]
    with ThreadPoolExecutor(8) as custodians:
        list(custodians.map(lambda each: call(token, "PUT", "/preferences", each, 204), lists))
    assert call(token, "GET", "/preferences") in lists


def check_dead_ends(token):
    """This replaces FILL's links."""
    need(ALL_PEOPLE, ALL_RULES)
    run_sql(DEAD_ENDS)
    with ThreadPoolExecutor(4) as learners:
        for answer in learners.map(lambda _: call(token, "GET", "/people/101/calls/500"), range(4)):
            assert (answer["outcome"], answer["max_links"], answer["is_cut_short"]) == ("one_term", 3, True)
    call(token, "GET", "/people/101/calls/500?max_links=4", status=422)
    with ThreadPoolExecutor(4) as retries:
        list(retries.map(lambda _: call(token, "PUT", "/rulings/101/500", {"term_id": 1}, 204, key="k"), range(4)))
    assert "cut short at 3 links" in call(token, "PUT", "/rulings/101/500", {"term_id": 2}, 409)["error"]


def check_slowest_screening(token):
    need(ALL_RULES, OLD_FORMS)
    run_sql(MANY_WORDS)
    assert call(token, "GET", "/terms")["items"][99]["meaning"] == "각𝟏" * 250
    call(token, "PUT", "/preferences", FULL_LIST, 204)
    assert call(token, "GET", "/preferences") == FULL_LIST


def check_taking_back_old_forms(token):
    """The forms are from before accounts had a quota. The request is about 60 KB."""
    need(OLD_FORMS)
    saved = [f"w{n}".ljust(100, "ŋ") for n in range(1, 101)]
    call(token, "POST", "/withheld/1/release", {"also": saved}, 204)
    assert call(token, "GET", "/people/1")["name"] is None


def check_account_quota_of_forms(token):
    """This releases most names. A request with 100 forms is about 60 KB."""
    run_sql(MAKE_ROOM)
    need(ALL_PEOPLE, ROOM_FOR_FORMS, NO_FORMS_LISTED)
    styled = [f"{n}".ljust(100, "ａ") for n in range(501)]
    for start in range(0, 500, 100):
        call(token, "PUT", "/withheld/1", {"also": styled[start : start + 100]}, 204)
    assert "500 forms" in call(token, "PUT", "/withheld/1", {"also": styled[500:]}, 409)["error"]
    call(token, "POST", "/withheld/1/release", {"also": styled[:100]}, 204)
    call(token, "PUT", "/withheld/1", {"also": styled[401:]}, 204)
    call(token, "PUT", "/withheld/1", {"also": ["a"] * 13_000}, 204)


def check_lookups(token):
    """This replaces everyone's name, and what's withheld."""
    need(ALL_PEOPLE)
    run_sql(ORDINARY_NAMES)
    wanted = [n for n in range(1, 20001) if n % 5 in (0, 1, 4) and n % 3 == 1 and n % 100]
    page, seconds = {"next": ""}, []
    for start in range(0, 500, 100):
        started = time.monotonic()
        page = look_up(token, "mari nia", after=page["next"])
        seconds.append(time.monotonic() - started)
        assert [person["id"] for person in page["items"]] == wanted[start : start + 100]
    # The best time is the one that other work on the machine affects least.
    assert min(seconds) < 1, seconds
    with ThreadPoolExecutor(16) as learners:
        for page in learners.map(lambda _: look_up(token, "wen"), range(16)):
            assert page == {"items": []}

    run_sql(LONG_NAMES)
    page = look_up(token, "z7 " + "ｚ " * 48 + "7")
    assert [person["id"] for person in page["items"]] == list(range(7, 1000, 10))


def check():
    token = add_custodian()
    check_people_entered_at_once(token)
    fill_and_check_upgrade(token)
    check_quotas(token)
    check_other_refusals(token)
    check_own_name_past_the_quota(token)
    check_pages(token)
    check_question_and_ruling(token)
    crowded_terms = check_crowded_question(token)
    check_full_preferences(token, crowded_terms)
    check_preferences_put_at_once(token)
    check_dead_ends(token)
    check_slowest_screening(token)
    check_taking_back_old_forms(token)
    check_account_quota_of_forms(token)
    check_lookups(token)


server = None
try:
    start_server()
    check()
finally:
    stop_server()
