# What Do I Call Them

This service tells a language learner what to call a relative. A community's language custodians enter its kinship terms and the rules for combining them, and families enter their people and the links between them. The service follows the paths between two people, works out the terms that the rules give, and explains each step. A family can withhold a name, which is then left out of replies.

It's an HTTP service that keeps its data in Postgres. No kinship system is built in, and all of the people and words here are invented.

## Trying it
You need Stet, Postgres 14 or later, curl and python3. This starts the service at http://127.0.0.1:8080, on a development database:

```sh
ADMIN_TOKEN=only-for-trying-it-out stet run
```

When it's ready, run the rest in another terminal. The ids below assume that the database was empty.

```sh
api() { curl -s -X "$1" "127.0.0.1:8080$2" -H "Authorization: Bearer $TOKEN" ${3:+--json "$3"}; echo; }

# The admin adds a custodian, whose token is used from here on.
TOKEN=only-for-trying-it-out
api POST /accounts '{"role":"custodian"}'
TOKEN=$(api POST /accounts/2/token | cut -d'"' -f4)

# Your mother is meḻa, your sister is sefi, and a woman's sister takes that woman's term.
api POST /terms '{"spelling":"meḻa","meaning":"mother"}'
api POST /terms '{"spelling":"sefi","meaning":"sister"}'
api POST /rules '{"kind":"link","relation":"parent","gives":1,"when":{"relative_sex":"female"}}'
api POST /rules '{"kind":"link","relation":"sibling","gives":2,"when":{"relative_sex":"female"}}'
api POST /rules '{"kind":"same_term","second":2,"when":{"via_sex":"female"}}'

# Nia is Tavi's mother, and Ora is her sister. Nia's name is withheld.
api POST /people '{"name":"Tavi","sex":"male"}'
api POST /people '{"name":"Nia","sex":"female"}'
api POST /people '{"name":"Ora","sex":"female"}'
api POST /links '{"person_id":1,"relation":"parent","relative_id":2}'
api POST /links '{"person_id":2,"relation":"sibling","relative_id":3}'
api PUT /withheld/2 '{}'

# What does Tavi call Ora?
api GET /people/1/calls/3 | python3 -m json.tool --no-ensure-ascii
```

The answer has one term, meḻa, with these steps:

    [person 2] is the parent of Tavi, so Tavi calls [person 2] “meḻa”.
    Ora is the sibling of [person 2], so [person 2] calls Ora “sefi”.
    Tavi calls [person 2] “meḻa” and [person 2] calls Ora “sefi”, so Tavi calls Ora “meḻa”.

The shorter examples below carry on from this one.

## Routes
Each route takes a bearer token. An account's role is `learner`, `family` or `custodian`, and a custodian may also do all that a family may. The admin, whose token is ADMIN_TOKEN, can read but changes only accounts. A `?` marks an optional field. A list takes `limit` and `after`, which is the last page's `next`.

| Route | Who | Body or query |
|-|-|-|
| `GET /people/:speaker/calls/:relative` | any account | `max_links?`, from 1 to 12. See [Answers](#answers) |
| `GET /people` | any account | `name?`. See [Looking a person up](#looking-a-person-up) |
| `GET /people/:id`, `/terms`, `/rules`, `/rulings` | any account | |
| `GET /links` | any account | `person_id?` |
| `POST /people`, `PATCH` or `DELETE /people/:id` | family | `name`, `sex?` (`female` or `male`), `birth_year?` |
| `POST /links`, `DELETE /links/:id` | family | `person_id`, `relation`, `relative_id`. The relative is the person's `parent`, `child`, `sibling` or `spouse` |
| `PUT /withheld/:person`, `GET /withheld` | family | `also?`, a list of other forms of the name. A first name by itself is hidden only if it's listed here. Send `{}` if there are none. |
| `POST /withheld/:person/release` | custodian | `also`, the forms to take back. The person's own name stays withheld |
| `DELETE /withheld/:person` | custodian | This releases the name and all of its forms. With `also` in its body or its query, it gets 400 and releases nothing |
| `POST /terms`, `PATCH` or `DELETE /terms/:id` | custodian | `spelling`, `meaning?` |
| `POST /rules`, `DELETE /rules/:id` | custodian | See [Rules](#rules) |
| `PUT` or `DELETE /rulings/:speaker/:relative` | custodian | `term_id`, `note?`, `max_links?` |
| `GET /preferences` | any account | |
| `PUT /preferences` | custodian | `preferences`, the whole list. See [Preferences](#preferences) |
| `POST /accounts`, `POST` or `DELETE /accounts/:id/token` | the admin | `role` |

Any write may have an `Idempotency-Key` header, and each account has its own keys. A repeat within a day gets the first reply and changes nothing, and another request with that key gets 409 `key_reused`. A token isn't stored, so a repeated `POST /accounts/:id/token` gets 409 `already_done`. If its reply was lost, ask again with a new key.

## Answers
An answer's `outcome` says what was found:

| `outcome` | Meaning |
|-|-|
| `one_term` | The paths give just one term |
| `several_terms` | They give different terms, and all of those are shown |
| `preferred` | They give different terms, and the custodians' preferences chose one |
| `settled` | A custodian has made a ruling, which chooses one of the terms for these two people |
| `no_term` | No path gives a term. `unnamed_path` shows the shortest path, so that a custodian can see which rule is missing |
| `no_path` | No path was found between them |

Each of its `terms` has the shortest `path` that gives it, unless a preference chose another. It also has the `steps`, with the rule for each, and a `path_count`.

An answer comes from all of the paths of up to its `max_links` links. A request that gives no `max_links` is searched to the greatest length, 8 at most, that can be searched in full. If that's under 8, `is_cut_short` is true, since longer paths might give other terms. The reply is 422 `too_many_paths` if the search can't get as far as the shortest path between the two, their ruling's path, or a `max_links` that was given.

A new ruling is checked by the same kind of search, and gets 409 `unsupported_term` if that doesn't find its term. If the search was cut short, the message says so, as in "the search was cut short at 7 links, and the rules don't give that term within them".

## Rules
| `kind` | Fields | Meaning |
|-|-|-|
| `link` | `relation`, `gives` | Your parent, child, sibling or spouse is called `gives` |
| `combine` | `first`, `second`, `gives` | Whoever your `first` calls `second`, you call `gives` |
| `same_term` | `second` | Whoever a relative calls `second` takes that relative's term. Any `combine` rule for a pair of terms replaces this for that pair |

Terms are given by id. A rule's `when` may require a `speaker_sex`, a `relative_sex`, a `via_sex` for the relative in the middle, and a `relative_age` of `older` or `younger` than the speaker.

## Preferences
Where paths give different terms, custodians can say once which comes first, in one ordered list of up to 20 preferences. This one says that the closest tie counts, and then the mother's line:

```sh
api PUT /preferences '{"preferences":[{"kind":"closest"},{"kind":"line","sex":"female"}]}'
```

| `kind` | It needs | It keeps |
|-|-|-|
| `closest` | | The paths with the fewest links |
| `line` | `sex` | The paths with the fewest parent or child links whose parent isn't entered as that sex. A missing sex counts against a path |
| `term` | `term_id` | That term, by any path that gives it |

Each may also have `within`, from 1 to 12, and a `note`, which is null in a reply if it has a withheld name in it.

The list is used only where the outcome would be `several_terms`, so a ruling that settles the pair comes first. A candidate is a path with one term that it gives, and each preference is applied in turn to the candidates that are left. It looks only at those of up to `within` links, and a `term` preference only at those with its term. If there are none, it's passed over. Otherwise it keeps the best of them, with any ties, and drops every other candidate.

If several terms are left, the answer is `several_terms`, with all of the terms, even those that were dropped. If one is left, the outcome is `preferred`:
- `terms` has only that term, with the `path` and `steps` of the shortest candidate left. Its `path_count` counts every path that gives it.
- `preference` is the first one after which only that term was left, as the list shows it, with its `position`, counting from 1.
- `set_aside` has the other terms, each with its `id`, `spelling` and `meaning`. A custodian can still rule for any of them.

**A shorter search may prefer another term.** The list chooses only among the paths of up to the answer's `max_links`, and never changes how far a search goes or what's refused. So the term may differ if a question gives a lower `max_links`, or if its search is cut short.

## Withholding a name
Any family may withhold anyone's name. It's then hidden from everyone, custodians included, and wherever it's written. A name, a spelling, a meaning or a note that has it is null in a reply, and a sentence has `[person 2]` or `[term 3]` in its place.

**This hides the whole name, and not its separate words,** apart from the [known limits](#known-limits). If Nia had been entered as "Nia Orel", then "Nia" by itself would still be shown in a note, a meaning or someone else's name. To hide a first name, a nickname or any other *form* of the name, list it in `also`. A name with a suffix, such as "Niaku", or in another spelling, such as "Ngala" for "Ŋala", has to be listed there too. An account may have 500 forms listed at a time.

```sh
api PUT /withheld/2 '{"also":["Niaku","Mela"]}'
```

Listing "Mela" was a mistake, since it also hides the term meḻa. A custodian can take that form back, and "Nia" and "Niaku" stay hidden:

```sh
api POST /withheld/2/release '{"also":["Mela"]}'
```

A person's own name is also hidden with its last word moved to the front, or its first word to the end, where words are split at spaces. So withholding "Ora Jane Venn" hides "Venn, Ora Jane" and "Jane Venn Ora". That counts toward no quota, and ends only when the person is released. **Any other order, or an added initial, has to be listed in `also`,** as with "Jane Ora Venn", or "Lira M. Moss" for "Lira Moss".

## Looking a person up
A question needs a person's id, which a learner can find from their name:

```sh
api GET '/people?name=ora'
```

What's typed is split at spaces into parts, and a name has to have every part, in any order. It has a part if that part's letters and digits come in a row from the start of one of its words. They may stop inside that word, or run on into the next ones. So "korrel nia", "or" and "niam" each find "Ora-Nia M. Korrel", and "orrel" doesn't. A word starts after a space or a punctuation mark, and wherever a letter meets a digit.

Case, accents, punctuation and styles such as full-width are ignored, so "nia" finds "Ṉiall". The Greek iota subscript is an exception, and counts as a letter. **Other letters stay different,** so "nga" doesn't find "Ŋala". Type "ŋa", or another word of the name.

People come in the form and the order of the whole list, with the same `limit` and `after`. A `name` with no letter or digit, or with over 100 characters, gets 400.

**Nobody whose name is hidden is found,** even by a custodian, since a withheld name could otherwise be worked out a letter at a time. They're still in the whole list with a null name, and `GET /links?person_id=` finds them from a relative.

## Running it for a community
`stet release` writes the program to out/. It takes these settings:

| Setting | Meaning |
|-|-|
| ADMIN_TOKEN | The admin's secret, of at least 16 bytes. `openssl rand -hex 16` makes one |
| DATABASE_URL | The Postgres database to use |
| HOST and PORT | Where it listens |
| HOSTS | The names that it answers to |

The first start after an upgrade works out what else each withheld name hides, which takes about 5 seconds in a full community. Older builds would show some of those names, so they then refuse to start. Stop any that's still running.

## Known limits
These are known, and haven't been fixed.

**A withheld name can sometimes be seen or worked out.**
- A request that began before a name was withheld may still show it. A slow question's answer can arrive seconds later.
- An explanation can point to a withheld name. With "Sonia" withheld, Nia is named in a step and then numbered after "so".
- The Greek iota subscript counts as a letter, and not as an accent. So withholding "Ἡρῴδης" doesn't hide "Ηρωδης", and looking up "ηρωδης" doesn't find "Ἡρῴδης".
- One family can use up the service's 20,000 withheld names with its own people. Every request with `also` is then refused whole, and that refusal doesn't say that the person's own name wasn't withheld either.

**Withholding a name can hide too much.**
- A short name hides ordinary words, as "Ora" hides a meaning with "or a" in it. Nothing says why, and only releasing the name or rewording the text brings it back.
- A vowel sign such as "ा" ends a word when names are hidden. So withholding "राम" also hides "सीताराम" and "रामायण".
- A name with circled or raised letters, or a Roman numeral, also hides what's left without them, and that can't be taken back by itself. "Wen Ⅱ" hides "Wen", "Ⓝⓘⓐ Orel" hides "Tania Orel", and "Kʷala" hides "Kala".

**Rules and rulings can surprise a custodian.**
- If a family grows until a ruling's path is too far to search, that question gets 422 at any `max_links`, even once the ruling has lapsed. A custodian has to replace or delete the ruling, and the reply doesn't say so.
- A ruling covers only the answer for its own pair. A step in another pair's explanation can still give the term that it ruled against.
- A `combine` rule replaces `same_term` for its pair of terms even where its `when` isn't met. So an exception for female speakers leaves male speakers with no term, and the custodian gets no warning.

## What's proved, and what's only tested
`stet prove` checks the proofs, which hold for every input. `stet test --scripts` runs the tests, which try only some inputs.

The proofs start from the people, links, rules, terms, preferences and withheld names as they were loaded from the database, and end just before a reply is written as JSON. They cover the answers that are given, and don't say that a question gets one. Loading, saving, and passing a request and its ruling to the proved code are only tested.

### Terms and their explanations
These are proved:
- Each term in an answer comes with a path from the speaker to the relative, and the rules support the term along that path. The path follows only links that were entered, and meets nobody twice.
- No shorter path gives the term, unless it's a preferred one.
- Unless a ruling settles the matter, an answer has every term that any path gives, up to the length that it states. Each is in `terms` or in `set_aside`.
- A rule's condition on sex or age is met only if that fact was entered.
- Each step follows by the rule that it cites, from a link of the path or from earlier steps. The last step gives the term for the whole path. This covers a step's ids, and not its sentence.
- A term's `spelling` is the saved one byte for byte, or null exactly when it has a withheld name in it.

These are only tested:
- An explanation is worded correctly, with the right names and spellings.
- `path_count`, `unnamed_path` and the order of the terms are right, and so is the choice among `one_term`, `several_terms` and `no_term`.
- A spelling stays the same from when it's entered until it's loaded for a reply.

### How far a search goes
These are proved:
- A question's search goes at least as far as a given `max_links`, and as far as a ruling's path.
- `is_cut_short` is true exactly when no `max_links` was given and the search went less than 8 links.
- The outcome is `no_path` only if there's no path within the given `max_links`, or within 8 links if none was given. That a search which was cut short has found a path is checked on every call.
- When a question or a ruling is refused for too many paths, the refusal mentions `max_links` exactly when one was given.

It's only tested that a search goes to the greatest length that it can, and is refused only when it has to be.

### Rulings
These are proved:
- A ruling is accepted only for a term that a path gives.
- A ruling with no `max_links` is accepted for any term that the same question, with no `max_links`, shows or sets aside.
- A ruling settles an answer exactly when one of the paths that were searched gives its term, whatever the preferences are. Just that term is then shown.
- If a ruling settles a question that has no `max_links`, it settles that question at any `max_links`, and isn't said to have lapsed.
- A custodian is told simply that the rules don't give their term only if no path gives it within their `max_links`, or within 8 links if they gave none.
- A custodian is told that the search was cut short only if they gave no `max_links`, the search went less than 8 links, and no path of that length gives the term.

It's only tested that the message about a search that was cut short has the right number, and that `has_lapsed_ruling` is set when it should be.

### Preferences
These are proved:
- If no ruling settles an answer, its outcome is `preferred` exactly when its paths give several terms, and applying each preference in turn leaves one. Ids and the order of entry play no part in choosing that term.
- The path that's shown is a shortest one left, and `position` is the first preference after which no other term was left.
- Only a `preferred` answer has `preference` and `set_aside`, and `set_aside` has only other terms that a path gives.

The order of `set_aside` is only tested. So is the rule that a list of preferences changes nothing else in an answer, and doesn't change what's refused.

### Withheld names and lookups
The code that hides withheld names is called the screen. These are proved:
- The screen hides a name, a spelling, a meaning or a note exactly when one of its words, or several in a row, have just the letters of a withheld name. A word also ends where a letter meets a digit. The text is read both as it was typed and in ordinary letters.
- The functions that prepare a name, a meaning or a note for a reply give it byte for byte, or give null exactly when it has a withheld name in it.
- A lookup finds a person exactly when their name isn't hidden and has every part of what was typed.
- When a family lists forms, each is chosen to be saved unless it's a repeat. A repeat matches a name that's saved for that person, one of the two other orders of their own name, or a form that comes earlier in the request.
- When a custodian takes forms back, exactly those that match one in the request are chosen, apart from any that match the person's own name.

These proofs trust the unicode library for case, accents and what a letter is. So they don't say that words and accents are what a reader would take them to be, and the [known limits](#known-limits) have cases where they aren't.

The compiler checks that the names, spellings, meanings and notes that are loaded for a reply can be read only through the screen. It also checks that only the module which loads the withheld names can set up a screen. New SQL could still read such a text directly, which is left to the tests.

These are only tested:
- No reply shows a withheld name, and each carries the right name, meaning or note. One test searches each route's replies as each role but the admin, though it doesn't reach every refusal. Another withholds two different names, and expects all four roles to get the same replies to a fixed list of requests.
- The words of an explanation don't join up to spell a withheld name.
- The screen ignores case and accents, and a lookup drops vowel signs. Styled letters, such as full-width ones, are read as ordinary ones.
- The right letters are saved with a withheld name, and a person's own name is hidden in just its two other orders.
- Two forms match if they differ only in case, accents, spaces, punctuation or style.
- The rows for the chosen forms are found, saved and deleted, and each form counts against the right account.
- Taking a form back shows nothing else, and a request with `also` never shows a person's own name.
- After an upgrade, a name that an early release saved is hidden in ordinary letters, and so is a form that's listed then.
- A lookup's pages have each result once and in order, even while people are renamed or withheld.

### Accounts and changes
These are checked on every change, by the database or in the request's transaction:
- Nobody is their own ancestor.
- A withheld name isn't changed.
- Nothing that a ruling, a rule or a preference uses is removed.
- A new spelling isn't equivalent to another term's.
- The quotas are enforced, including an account's 500 forms.

These are only tested:
- Each role may do only what the table of routes says.
- A request that's repeated with its key changes nothing.
- A refused removal gives the right reason.
- Writes at the same time keep these rules, as when two custodians enter equivalent spellings.

### Speed
Speed is only tested, in a community that fills every quota:
- A question takes about a quarter of a second. One among 399 siblings, with millions of dead ends, takes one or two seconds. Rules that give each link many terms can make one far slower, as NOTES.md says.
- Timed by hand, a full list of preferences made a question up to 1.7 times as slow, and usually far less.
- Each page of a lookup looks through everyone, which takes about a tenth of a second among 20,000 ordinary names. It took 7 seconds when every name had 100 one-character words, with withheld forms chosen to be slow.

NOTES.md has the rules that must always hold, and the smaller rules that this page leaves out.
