# What Do I Call Them

An HTTP service on Postgres that tells a learner how to address a relative. Language custodians enter a community's kinship terms and the rules for combining them, and families enter their people and links. The service reduces the paths between two people to terms, and explains each step. No kinship system is built in, and all of the people and words here are invented.

## Running it
Postgres 14 or later has to be installed.

    export ADMIN_TOKEN=$(openssl rand -hex 16)
    stet run        # serves http://127.0.0.1:8080, on a development database
    stet release    # writes a release to out/, which uses the Postgres that DATABASE_URL names

HOST and PORT say where it listens, and HOSTS lists the names that it answers to.

## An example
Run this on an empty database, with the same ADMIN_TOKEN. It needs curl and python3.

```sh
api() { curl -s -X "$1" "127.0.0.1:8080$2" -H "Authorization: Bearer $TOKEN" ${3:+--json "$3"}; echo; }

TOKEN=$ADMIN_TOKEN
api POST /accounts '{"role":"custodian"}'
TOKEN=$(api POST /accounts/2/token | cut -d'"' -f4)

api POST /terms '{"spelling":"meḻa","meaning":"mother"}'
api POST /terms '{"spelling":"sefi","meaning":"sister"}'
api POST /rules '{"kind":"link","relation":"parent","gives":1,"when":{"relative_sex":"female"}}'
api POST /rules '{"kind":"link","relation":"sibling","gives":2,"when":{"relative_sex":"female"}}'
api POST /rules '{"kind":"same_term","second":2,"when":{"via_sex":"female"}}'

api POST /people '{"name":"Tavi","sex":"male"}'
api POST /people '{"name":"Nia","sex":"female"}'
api POST /people '{"name":"Ora","sex":"female"}'
api POST /links '{"person_id":1,"relation":"parent","relative_id":2}'
api POST /links '{"person_id":2,"relation":"sibling","relative_id":3}'
api PUT /withheld/2 '{}'

api GET /people/1/calls/3 | python3 -m json.tool --no-ensure-ascii
```

The answer has one term, meḻa, with these steps:

    [person 2] is the parent of Tavi, so Tavi calls [person 2] “meḻa”.
    Ora is the sibling of [person 2], so [person 2] calls Ora “sefi”.
    Tavi calls [person 2] “meḻa” and [person 2] calls Ora “sefi”, so Tavi calls Ora “meḻa”.

**Withholding a name hides only the whole name, as it was entered.** If Nia had been entered as "Nia Orel", then "Nia" by itself would still be shown in a note, a meaning or someone else's name. To hide a first name, a nickname or any other form, list it in `also`:

```sh
api PUT /withheld/2 '{"also":["Nia"]}'
```

## Routes
Each takes a bearer token. An account's role is `learner`, `family` or `custodian`, and a custodian may also do all that a family may. A `?` marks an optional field. A list takes `limit` and `after`, which is the last page's `next`.

| Route | Who | Body or query |
|-|-|-|
| `GET /people/:speaker/calls/:relative` | any account | `max_links?`, from 1 to 12. See below |
| `GET /people`, `/people/:id`, `/terms`, `/rules`, `/rulings` | any account | |
| `GET /links` | any account | `person_id?` |
| `POST /people`, `PATCH` or `DELETE /people/:id` | family | `name`, `sex?` (`female` or `male`), `birth_year?` |
| `POST /links`, `DELETE /links/:id` | family | `person_id`, `relation`, `relative_id`. The relative is the person's `parent`, `child`, `sibling` or `spouse` |
| `PUT /withheld/:person`, `GET /withheld` | family | `also?`, a list of other forms of the name. A first name by itself is hidden only if it's listed here. Send `{}` if there are none |
| `DELETE /withheld/:person` | custodian | |
| `POST /terms`, `PATCH` or `DELETE /terms/:id` | custodian | `spelling`, `meaning?` |
| `POST /rules`, `DELETE /rules/:id` | custodian | See below |
| `PUT` or `DELETE /rulings/:speaker/:relative` | custodian | `term_id`, `note?`, `max_links?` |
| `POST /accounts`, `POST` or `DELETE /accounts/:id/token` | the admin | `role` |

An answer's `outcome` is `one_term`, `several_terms`, `settled`, `no_term` or `no_path`. Each of its `terms` has the shortest `path` that gives it, the `steps` with the rule for each, and a `path_count`. For `no_term`, `unnamed_path` shows the shortest path, so that a custodian can see which rule is missing.

An answer comes from all of the paths of up to its `max_links` links. A request that gives no `max_links` is searched to the greatest length, 8 at most, that can be searched in full. If that's under 8, `is_cut_short` is true, since longer paths might give other terms. The reply is 422 `too_many_paths` if the search can't get as far as the shortest path between the two, their ruling's path, or a `max_links` that was given. A ruling is checked in the same way.

## Rules
| `kind` | Fields | Meaning |
|-|-|-|
| `link` | `relation`, `gives` | Your parent, child, sibling or spouse is called `gives` |
| `combine` | `first`, `second`, `gives` | Whoever your `first` calls `second`, you call `gives` |
| `same_term` | `second` | Whoever a relative calls `second` takes that relative's term. Any `combine` rule for a pair of terms replaces this for that pair |

Terms are given by id. A rule's `when` may require a `speaker_sex`, a `relative_sex`, a `via_sex` for the relative in the middle, and a `relative_age` of `older` or `younger` than the speaker.

## What's proved, and what's only tested
These are proved:
- A path reduces to every term that the rules support for it, and to no other. A condition on sex or age is met only if that fact was entered.
- Each term that's found is supported along the path that's kept with it, and taking in another path never drops a term.
- All of the terms that were found are kept, unless a ruling names one of them, and then just that one is. A ruling can't add a term.
- A search goes at least as far as it's told that a ruling's path or a given `max_links` needs, or else fails. It's marked as cut short exactly when it stops before the length that it aimed for. That such a search has found a path is checked on every call, so its outcome is never `no_path`.
- Screening returns a text unchanged or not at all. It holds the text back exactly when a run of its words has the letters of a withheld name.

These are only tested:
- Finding the paths, which is compared with a plain search, choosing the shortest, and carrying the terms of all of them through to the reply.
- That a search goes to the greatest length that it can, and is refused only when it has to be, which is compared with trying each length in turn.
- Passing a request's `max_links` and its ruling to the search, and the length and `is_cut_short` to the reply.
- The steps and the wording of an explanation.
- How a text is split into words and letters, and that every reply's texts are screened.
- Loading and saving, including that a spelling comes back byte for byte.
- Who may do what. A test tries each route as each role, and others test the admin's routes.
- Writes at the same time, retries, and a community that fills every quota. There, a question takes about a quarter of a second, and one among 399 siblings, with millions of dead ends, takes a little over a second.

NOTES.md has the open questions, and the smaller rules.
