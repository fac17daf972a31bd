# Reviews

## 2027-01-07, at 4494f3c
Three small bugs. No data was lost, no question got a wrong term, and nobody changed what isn't theirs.

### What I tried
All of it was on the built server, over HTTP. I didn't try an upgrade from an earlier release.
- 2,520 questions in 60 random communities with preferences, and rulings on some, against a model of my own. All agreed.
- Lookups by the ticket's names, by odd query strings, and with 4,382 accented or styled letters and marks. Among 19,900 people, 399 of them withheld, a page took 0.2 s and the pages agreed with a model.
- A stranger, another family's people and links, nulls in a PATCH, a NUL in a name, and ids out of range.
- 32 writers at once at the quota for people, one request repeated 8 times at once, 40 lookups at once, short requests beside 16 slow questions, and a restart after `kill -9`.

### Bugs
**1. When its search is cut short, a ruling is refused as unsupported, though the rules give the term.**
- Input: terms 1 (meḻa) and 2 (sefi), and the rules `link` parent gives 1, `link` spouse gives 2, and `same_term` second 2. People 1 and 2 are the parents of 3 to 11, who are all linked as each other's siblings. A chain of 8 spouse links runs from 3 to 1, through seven more people. A custodian sends `PUT /rulings/3/1 {"term_id":2}`.
- Right: a refusal that says the search was cut short. The chain gives sefi within the usual 8 links, and NOTES.md's rule 7 is that "a search that was cut short always says so".
- Seen: 409 `unsupported_term`, "the rules don't give that term for them", and nothing about the search, which went only 7 links. With eight children, the same rules and chain give sefi and the ruling gets 204. So the custodian is sent to look for a missing rule or link when there's none.

**2. The Greek iota subscript (U+0345) counts as a letter, and not as an accent.**
- Input: enter "Ἡρῴδης", and look up "ηρωδης". Then withhold that person, and enter "Ηρωδης", which is the same name without its marks.
- Right: the lookup finds them, since NOTES.md says that in a lookup "any combining mark counts as an accent". The second name is hidden, since a withheld name is matched ignoring accents.
- Seen: the lookup finds nobody, though "ηρωιδης" finds them, and "Ηρωδης" is shown. It was the only mark that a lookup didn't ignore.

**3. A withheld name hides longer words, if a vowel sign comes where they join.**
- Input: enter "राम" (Ram), "सीताराम" (Sitaram) and "रामायण" (Ramayan), and withhold the first.
- Right: the other two are shown. Each is one word, and NOTES.md says that "a name that's joined to other letters isn't hidden".
- Seen: all three names are null, and looking up "सीता" finds nobody.

### For the owner to decide
README.md or NOTES.md allows each of these, but each could hurt a user. I saw them all.
- **An explanation can give a withheld name away to someone who made no guess.** Withhold "Sonia", and ask what Nia calls her parent Tavi. The step is "Tavi is the parent of Nia, so [person 1] calls Tavi “meḻa”." Nia is named once and then numbered, which points at "so Nia". NOTES.md speaks only of confirming a guess.
- **Withholding a short name hides ordinary words.** With "Ora" withheld, the meaning "a sister or a female cousin" is null for everyone, because of "or a". Nothing tells a custodian why, and only releasing the name or rewording the meaning brings it back.
- **One more child can stop a settled question from being answered.** In bug 1's family with eight children, rule for sefi, and then add the ninth. `GET /people/3/calls/1` now gets 422, even after the ruling has lapsed. With `max_links=1` it gets 422 and "lower max_links or leave it out", and neither can help. It lasts until a custodian replaces or deletes the ruling, which the reply doesn't mention.
- **A slow question can show a name after it's withheld.** With nine children and 8 terms for each link, an answer arrived 6.5 s after `PUT /withheld/1` had returned 204, and had the name in it. The question had been asked first.

## 2027-01-07, at 6328702
A second look at the same code, where the review above didn't go. Three more bugs, of which the first loses a custodian's work. I didn't try that review's bugs again.

### What I tried
All of it was on the built server, over HTTP. Only the bugs and gaps below went wrong.
- Upgrades from builds of 304758d and 8088619, and through 304758d, 8088619 and 434d6b7 in turn, with 17 withheld names, listed forms, a ruling and an idempotency key. Then going back to each of those builds.
- Retries that arrive after someone else's change, for a ruling, the preferences and a release.
- Two copies of the server on one database: 24 families writing at once, four links that would close a ring of ancestors, a ruling racing its person's removal, and 1,313 people entered with retries while the database's connections were cut ten times.
- A community of 14,303 people and 70,785 links, with 2 to 10 children to a couple. The slowest of 60 questions took 0.8 s, and 30 learners who asked at once were all answered within 6 s. Also rulings, lookups and short questions beside 30 slow questions.
- Paging links, rulings, withheld people, rules and terms at five limits, about 40 odd bodies and query strings, and README.md's example as it's written.

### Bugs
**1. A retried ruling is saved again, and erases a newer ruling and its note.**
- Input: two `link` rules give terms 1 and 2 for a parent, and 2 is the parent of 1. Custodian A sends `PUT /rulings/1/2 {"term_id":1}` with `Idempotency-Key: k-1`. Custodian B then sends `PUT /rulings/1/2 {"term_id":2,"note":"agreed by the elders"}`. A's client, as if it had lost the reply, repeats its request with the same key.
- Right: the repeat gets 204 and changes nothing, so B's ruling stands. That's what the same steps do on `PUT /preferences` and `DELETE /withheld/:person`. README.md lists retries as tested, and gives no exception.
- Seen: all three get 204, and `GET /rulings` has term 1 with an empty note. B's ruling and note are gone, and neither custodian is told.

**2. After an upgrade, some styled names aren't hidden in ordinary letters, and listing that form gets 204 but hides nothing.**
- Input: on a build of 304758d, which is from before styled names were hidden, enter "Marceŀla" (with U+0140) and "Marcel·la", and withhold the first. Start the current build on that database. Then send `PUT /withheld/:person {"also":["Marcel·la"]}` for the first.
- Right: the second name is null, as it is when the same people are entered and withheld on the current build. It certainly is once it's listed, by NOTES.md's rule 4.
- Seen: "Marcel·la" is shown after the upgrade. Listing it gets 204, and it's still shown, and a lookup finds it. The same goes for "ǅana" and "Džana", for "ﺃﺣﻤﺪ" in Arabic presentation forms and "أحمد", and for bold "𝚴𝛊𝛋𝛐𝛓" and "Νικος". "Kwala" is also shown for "Kʷala", but only until that person is withheld again. Full-width names were upgraded properly.

**3. A withheld name with circled or raised letters, or a Roman numeral, hides other people's names.**
- Input: withhold "Wen Ⅱ" (with U+2161) and enter "Wen". Or withhold "Ⓝⓘⓐ Orel" and enter "Tania Orel", or withhold "Kʷala" and enter "Kala".
- Right: each second name is shown. NOTES.md says that style is ignored, and that a part of a name "is hidden only if it's listed in `also`". Withholding "Ruth II" does leave "Ruth" shown, and "Ｚｅｄ Korrel" leaves "Tania Korrel".
- Seen: each second name is null, and a lookup doesn't find them. Taking back "Orel" gets 204, and "Tania Orel" stays hidden.

### For the owner to decide
README.md or NOTES.md allows each of these, but each could hurt a user. I saw them all.
- **An explanation can teach a term that a custodian ruled against.** Tavi's parent Nia is meḻa or yabu by the rules, and a custodian settles on meḻa. Ask what Tavi calls Nia's sibling Ora, with a `same_term` rule for siblings. Both terms are given, and a step says "so Tavi calls Nia “yabu”", with no word of the ruling.
- **An exception for some speakers takes the term away from the rest.** With `same_term` second sefi, a male speaker calls his meḻa's sefi "meḻa". Add a `combine` rule for meḻa and sefi with `speaker_sex` female, and he gets `no_term`. The custodian gets no warning.
- **One family account can stop everyone from listing forms, despite its quota of 500.** It entered 10,000 people with full-width names and withheld each, in 35 s. Another family's `PUT /withheld/:person {"also":["Nia"]}` then gets 409, as does a custodian's, and the person's own name stays shown. Unlike the refusal at 500 forms, this one doesn't say that nothing was withheld, or to try without `also`.
- **A withheld name is shown in another order, or with an initial.** With "Lira Moss" withheld, "Moss, Lira" and "Lira M. Moss" are shown, and a lookup finds them. README.md warns of first names, nicknames, suffixes and spellings, but doesn't name these.
- **Taking a form back by the wrong route releases the whole name.** `DELETE /withheld/2` with the body `{"also":["Mela"]}` gets 204, ignores the body, and shows the person's own name.
