# What Do I Call Them

An HTTP service on Postgres that tells a learner how to address a relative. Language custodians enter a community's kinship terms and the rules for combining them, and families enter their people and links. The service reduces the paths between two people to terms, and explains each step. No kinship system is built in, and all of the people and words here are invented.

## Running it
Postgres 14 or later has to be installed.

    export ADMIN_TOKEN=$(openssl rand -hex 16)
    stet run        # serves http://127.0.0.1:8080, on a development database
    stet release    # writes a release to out/, which uses the Postgres that DATABASE_URL names

HOST and PORT say where it listens, and HOSTS lists the names that it answers to.

The first start after an upgrade works out what else each withheld name hides, which takes about 5 seconds in a full community. Older builds would show some of those names, so they then refuse to start. Stop any that's still running.

## An example
Run this on an empty database, with the same ADMIN_TOKEN. It needs curl and python3.

```sh
api() { curl -s -X "$1" "127.0.0.1:8080$2" -H "Authorization: Bearer $TOKEN" ${3:+--json "$3"}; echo; }

TOKEN=$ADMIN_TOKEN
api POST /accounts '{"role":"custodian"}'
TOKEN=$(api POST /accounts/2/token | cut -d'"' -f4)

api POST /terms '{"spelling":"meḻa","meaning":"mother"}'
api POST /terms '{"spelling":"sefi","meaning":"sister"}'
api POST /rules '{"kind":"link","relation":"parent","gives":1,"when":{"relative_sex":"female"}}'
api POST /rules '{"kind":"link","relation":"sibling","gives":2,"when":{"relative_sex":"female"}}'
api POST /rules '{"kind":"same_term","second":2,"when":{"via_sex":"female"}}'

api POST /people '{"name":"Tavi","sex":"male"}'
api POST /people '{"name":"Nia","sex":"female"}'
api POST /people '{"name":"Ora","sex":"female"}'
api POST /links '{"person_id":1,"relation":"parent","relative_id":2}'
api POST /links '{"person_id":2,"relation":"sibling","relative_id":3}'
api PUT /withheld/2 '{}'

api GET /people/1/calls/3 | python3 -m json.tool --no-ensure-ascii
```

The answer has one term, meḻa, with these steps:

    [person 2] is the parent of Tavi, so Tavi calls [person 2] “meḻa”.
    Ora is the sibling of [person 2], so [person 2] calls Ora “sefi”.
    Tavi calls [person 2] “meḻa” and [person 2] calls Ora “sefi”, so Tavi calls Ora “meḻa”.

**Withholding a name hides the whole name, and not its separate words,** apart from the known limits below. If Nia had been entered as "Nia Orel", then "Nia" by itself would still be shown in a note, a meaning or someone else's name. To hide a first name, a nickname or any other form, list it in `also`. A name with a suffix, such as "Niaku", or in another spelling, such as "Ngala" for "Ŋala", has to be listed there too.

A person's own name is also hidden with its last word moved to the front, or its first word to the end, where words are split at spaces. So withholding "Ora Jane Venn" hides "Venn, Ora Jane" and "Jane Venn Ora". That counts toward no quota, and ends only when the person is released. **Any other order, or an added initial, has to be listed in `also`,** as with "Jane Ora Venn", or "Lira M. Moss" for "Lira Moss". An account may have 500 forms listed at a time.

```sh
api PUT /withheld/2 '{"also":["Nia"]}'
```

If a form was listed by mistake, a custodian takes it back, and the rest stay hidden:

```sh
api POST /withheld/2/release '{"also":["Mela"]}'
```

## Routes
Each takes a bearer token. An account's role is `learner`, `family` or `custodian`, and a custodian may also do all that a family may. A `?` marks an optional field. A list takes `limit` and `after`, which is the last page's `next`.

| Route | Who | Body or query |
|-|-|-|
| `GET /people/:speaker/calls/:relative` | any account | `max_links?`, from 1 to 12. See below |
| `GET /people` | any account | `name?`. See below |
| `GET /people/:id`, `/terms`, `/rules`, `/rulings` | any account | |
| `GET /links` | any account | `person_id?` |
| `POST /people`, `PATCH` or `DELETE /people/:id` | family | `name`, `sex?` (`female` or `male`), `birth_year?` |
| `POST /links`, `DELETE /links/:id` | family | `person_id`, `relation`, `relative_id`. The relative is the person's `parent`, `child`, `sibling` or `spouse` |
| `PUT /withheld/:person`, `GET /withheld` | family | `also?`, a list of other forms of the name. A first name by itself is hidden only if it's listed here. Send `{}` if there are none. |
| `POST /withheld/:person/release` | custodian | `also`, the forms to take back. The person's own name stays withheld |
| `DELETE /withheld/:person` | custodian | This releases the name and all of its forms. With `also` in its body or its query, it gets 400 and releases nothing |
| `POST /terms`, `PATCH` or `DELETE /terms/:id` | custodian | `spelling`, `meaning?` |
| `POST /rules`, `DELETE /rules/:id` | custodian | See below |
| `PUT` or `DELETE /rulings/:speaker/:relative` | custodian | `term_id`, `note?`, `max_links?` |
| `GET /preferences` | any account | |
| `PUT /preferences` | custodian | `preferences`, the whole list. See below |
| `POST /accounts`, `POST` or `DELETE /accounts/:id/token` | the admin | `role` |

Any write may have an `Idempotency-Key` header. A repeat within a day gets the first reply and changes nothing, and another request with that key gets 409 `key_reused`. A token isn't stored, so a repeated `POST /accounts/:id/token` gets 409 `already_done`. If its reply was lost, ask again with a new key.

An answer's `outcome` is `one_term`, `several_terms`, `preferred`, `settled`, `no_term` or `no_path`. Each of its `terms` has the shortest `path` that gives it, unless a preference chose another, the `steps` with the rule for each, and a `path_count`. For `no_term`, `unnamed_path` shows the shortest path, so that a custodian can see which rule is missing.

An answer comes from all of the paths of up to its `max_links` links. A request that gives no `max_links` is searched to the greatest length, 8 at most, that can be searched in full. If that's under 8, `is_cut_short` is true, since longer paths might give other terms. The reply is 422 `too_many_paths` if the search can't get as far as the shortest path between the two, their ruling's path, or a `max_links` that was given. A ruling is checked in the same way, and gets 409 `unsupported_term` if the search doesn't find its term. If that search was cut short, the message says so, as in "the search was cut short at 7 links, and the rules don't give that term within them".

## Looking a person up
A question needs a person's id, which a learner can find from their name:

```sh
api GET '/people?name=ora'
```

What's typed is split at spaces into parts, and a name has to have every part, in any order. It has a part if that part's letters and digits come in a row from the start of one of its words. They may stop inside that word, or run on into the next ones. So "korrel nia", "or" and "niam" each find "Ora-Nia M. Korrel", and "orrel" doesn't. A word starts after a space or a punctuation mark, and wherever a letter meets a digit.

Case, accents, punctuation and styles such as full-width are ignored, so "nia" finds "Ṉiall". The Greek iota subscript is an exception, and counts as a letter. **Other letters stay different,** so "nga" doesn't find "Ŋala". Type "ŋa", or another word of the name.

People come in the form and the order of the whole list, with the same `limit` and `after`. A `name` with no letter or digit, or with over 100 characters, gets 400.

**Nobody whose name is hidden is found,** even by a custodian, since a withheld name could otherwise be worked out a letter at a time. They're still in the whole list with a null name, and `GET /links?person_id=` finds them from a relative.

## Rules
| `kind` | Fields | Meaning |
|-|-|-|
| `link` | `relation`, `gives` | Your parent, child, sibling or spouse is called `gives` |
| `combine` | `first`, `second`, `gives` | Whoever your `first` calls `second`, you call `gives` |
| `same_term` | `second` | Whoever a relative calls `second` takes that relative's term. Any `combine` rule for a pair of terms replaces this for that pair |

Terms are given by id. A rule's `when` may require a `speaker_sex`, a `relative_sex`, a `via_sex` for the relative in the middle, and a `relative_age` of `older` or `younger` than the speaker.

## Preferences
Where paths give different terms, custodians can say once which comes first, in one ordered list of up to 20 preferences. This one says that the closest tie counts, and then the mother's line:

```sh
api PUT /preferences '{"preferences":[{"kind":"closest"},{"kind":"line","sex":"female"}]}'
```

| `kind` | It needs | It keeps |
|-|-|-|
| `closest` | | The paths with the fewest links |
| `line` | `sex` | The paths with the fewest parent or child links whose parent isn't entered as that sex. A missing sex counts against a path |
| `term` | `term_id` | That term, by any path that gives it |

Each may also have `within`, from 1 to 12, and a `note`, which is null in a reply if it has a withheld name in it.

The list is used only where the outcome would be `several_terms`, so a ruling that settles the pair comes first. A candidate is a path with one term that it gives, and each preference is applied in turn to the candidates that are left. It looks only at those of up to `within` links, and a `term` preference only at those with its term. If there are none, it's passed over. Otherwise it keeps the best of them, with any ties, and drops every other candidate.

If several terms are left, the answer is `several_terms`, with all of the terms, even those that were dropped. If one is left, the outcome is `preferred`:
- `terms` has only that term, with the `path` and `steps` of the shortest candidate left. Its `path_count` counts every path that gives it.
- `preference` is the first one after which only that term was left, as the list shows it, with its `position`, counting from 1.
- `set_aside` has the other terms, each with its `id`, `spelling` and `meaning`. A custodian can still rule for any of them.

**A shorter search may prefer another term.** The list chooses only among the paths of up to the answer's `max_links`, and never changes how far a search goes. So the term may differ if a question gives a lower `max_links`, or if its search is cut short.

## Known limits
These are known, and haven't been fixed.

**A withheld name can sometimes be seen or worked out.**
- A request that began before a name was withheld may still show it. A slow question's answer can arrive seconds later.
- An explanation can point to a withheld name. With "Sonia" withheld, Nia is named in a step and then numbered after "so".
- The Greek iota subscript counts as a letter, and not as an accent. So withholding "Ἡρῴδης" doesn't hide "Ηρωδης", and looking up "ηρωδης" doesn't find "Ἡρῴδης".
- One family can use up the service's 20,000 withheld names with its own people. Every request with `also` is then refused whole, and that refusal doesn't say that the person's own name wasn't withheld either.

**Withholding a name can hide too much.**
- A short name hides ordinary words, as "Ora" hides a meaning with "or a" in it. Nothing says why, and only releasing the name or rewording the text brings it back.
- A vowel sign such as "ा" ends a word when names are hidden. So withholding "राम" also hides "सीताराम" and "रामायण".
- A name with circled or raised letters, or a Roman numeral, also hides what's left without them, and that can't be taken back by itself. "Wen Ⅱ" hides "Wen", "Ⓝⓘⓐ Orel" hides "Tania Orel", and "Kʷala" hides "Kala".

**Rules and rulings can surprise a custodian.**
- If a family grows until a ruling's path is too far to search, that question gets 422 at any `max_links`, even once the ruling has lapsed. A custodian has to replace or delete the ruling, and the reply doesn't say so.
- A ruling covers only the answer for its own pair. A step in another pair's explanation can still give the term that it ruled against.
- A `combine` rule replaces `same_term` for its pair of terms even where its `when` isn't met. So an exception for female speakers leaves male speakers with no term, and the custodian gets no warning.

## What's proved, and what's only tested
The proofs start from the people, links, rules, terms, preferences and withheld names as they were loaded from the database, and end just before a reply is written as JSON. They cover the answers that are given, and don't say that a question gets one.

These are proved about an answer:
- Each of its `terms` comes with a path from the speaker to the relative, which follows only links that were entered and meets nobody twice. The rules support the term along that path. No shorter path gives the term, unless it's a preferred one.
- It has every term that any path gives, up to the length that it states, in `terms` or in `set_aside`, unless a ruling settles the matter.
- A ruling settles the matter exactly when one of those paths gives its term, whatever the preferences are. Just that term is then shown.
- If no ruling settles it, the outcome is `preferred` exactly when those paths give several terms, and applying each preference in turn leaves one. The path shown is a shortest one left, and `position` is the first preference after which no other term was left. Ids and the order of entry play no part in choosing the term.
- Only a `preferred` answer has `preference` and `set_aside`, and `set_aside` has only other terms that a path gives.
- A condition on sex or age is met only if that fact was entered.
- Each step follows by the rule that it cites, from a link of the path or from earlier steps, and the last gives the term for the whole path. That covers a step's ids, and not its sentence.
- A term's `spelling` is the saved one byte for byte, or null exactly when it has a withheld name in it. The same is proved of the functions that prepare a name, a meaning or a note for a reply, but that each reply carries the right one is only tested.
- The search goes at least as far as a given `max_links` and a ruling's path. `is_cut_short` is true exactly when no `max_links` was given and it went less than 8 links.
- The outcome is `no_path` only if there's no path within the given `max_links`, or within 8 if none was given. That a search which was cut short has found a path is checked on every call.

About rulings and refusals:
- If a ruling settles a question that has no `max_links`, it settles that question at any `max_links`, and isn't said to have lapsed.
- A ruling is accepted only for a term that a path gives.
- A ruling is told just that the rules don't give its term only if no path gives it within the ruling's `max_links`, or within 8 links if it has none. It's told that the search was cut short only if it has no `max_links`, the search went less than 8 links, and no path of that length gives the term. The number in that message is only tested.
- A ruling with no `max_links` is accepted for any term that the same question, with no `max_links`, shows or sets aside.
- A refusal for too many paths, to a question or a ruling, mentions `max_links` exactly when one was given.

About names:
- A name, a spelling, a meaning or a note is hidden exactly when one of its words, or several in a row, have just the letters of a withheld name. So "Ora" also hides a meaning with "or a" in it. A word also ends where a letter meets a digit. The text is read both as it was typed and in ordinary letters.
- A lookup finds a person exactly when their name isn't hidden and has every part of what was typed. Splitting the results into pages is only tested.
- A custodian's request takes back exactly those of a person's forms that match one in the request, apart from any that match the person's own name.
- Each form that a family lists is saved, unless it matches one that's saved for that person, one of the two other orders of their own name, or one that comes earlier in the request.

For the last two, the proofs cover choosing the forms. Which forms match, and finding, saving and deleting their rows, are only tested. For all four, putting styled letters in ordinary ones is only tested, as is dropping vowel signs in a lookup, and the unicode library is trusted for case, accents and what a letter is. So the proofs don't say that words and accents are what a reader would take them to be.

The compiler checks that the names, spellings, meanings and notes that are loaded for a reply can be read only through the screen, which is the code that hides withheld names. It also checks that only the module which loads those names can set up a screen. New SQL could still read such a text directly, which is left to the tests.

These are checked at run time, by the database or in the request's transaction: that nobody is their own ancestor, that a withheld name isn't changed, that what a ruling, a rule or a preference uses isn't removed, that no other term has an equivalent spelling, and the quotas, including an account's 500 forms.

These are only tested:
- That a search goes to the greatest length that it can, and is refused only when it has to be, which is compared with trying each length in turn.
- `path_count`, `unnamed_path`, that `has_lapsed_ruling` is set when it should be, the order of the terms and of `set_aside`, and the choice among `one_term`, `several_terms` and `no_term`. The paths are also compared with a plain search, at up to 12 links.
- That a list of preferences changes nothing else in an answer, nor what's refused. Generated lists are sent for generated communities, and the answers are compared with a plain model and with those for an empty list.
- The wording of an explanation, including the names and the spellings in it, and that its words don't join up to spell a withheld name. Each run of a sentence's words is withheld in turn.
- Loading and saving, and passing a request and its ruling to the proved code. The answers for generated communities are compared with what was sent, and generated spellings are followed from entry to reply.
- That the screen ignores case and accents, which is tried for each cased letter and compared with a plain model, that it ignores styles such as full-width, which is tried for each styled letter, and that the right letters are saved with a withheld name.
- That a person's own name is hidden in just its two other orders, which is tried for every order of generated names of up to four words, whichever build saved them.
- That a name which an early release saved is hidden in ordinary letters after an upgrade, and that a form which is listed then is hidden too. That's tried for each styled letter.
- That a request with `also` never shows a person's own name, and that canonically equivalent spellings are refused, even at the same time.
- That a repeat with its key changes nothing, which is tried for each route that writes, and that a refused removal gives the right reason.
- That two forms match if they differ only in case, accents, spaces, punctuation or style, that taking one back shows nothing else, and which account a form counts against. Generated runs of withholding, taking back and releasing are compared with plain models, and other tests start from rows that earlier releases saved.
- That a lookup's pages have each result once and in order, for generated names and limits, and while people are renamed or withheld. Which names match is also compared with a plain model. Each page looks through everyone, which takes about a tenth of a second among 20,000 ordinary names. It took 7 seconds when every name had 100 one-character words, with withheld forms chosen to be slow.
- That no reply shows a withheld name. One test searches each route's replies for it, as each role but the admin, and finds new routes by itself, though not every refusal. Another withholds two different names, and expects all four roles to get the same replies to a fixed list of reads, lookups and refused writes. Someone who guesses a name can still confirm it, as by entering a namesake and seeing that hidden.
- Who may do what. A test tries each route as each role, and others test the admin's routes.
- Writes at the same time, retries, and a community that fills every quota. There, a question takes about a quarter of a second, and one among 399 siblings, with millions of dead ends, takes one or two seconds. Rules that give each link many terms can make one far slower, as NOTES.md says. Timed by hand, a full list of preferences made a question up to 1.7 times as slow, and usually far less.

NOTES.md has the rules that must always hold, and the smaller ones.
