# Reviews

## 2027-01-07, at 4494f3c
Three small bugs. No data was lost, no question got a wrong term, and nobody changed what isn't theirs.

### What I tried
All of it was on the built server, over HTTP. I didn't try an upgrade from an earlier release.
- 2,520 questions in 60 random communities with preferences, and rulings on some, against a model of my own. All agreed.
- Lookups by the ticket's names, by odd query strings, and with 4,382 accented or styled letters and marks. Among 19,900 people, 399 of them withheld, a page took 0.2 s and the pages agreed with a model.
- A stranger, another family's people and links, nulls in a PATCH, a NUL in a name, and ids out of range.
- 32 writers at once at the quota for people, one request repeated 8 times at once, 40 lookups at once, short requests beside 16 slow questions, and a restart after `kill -9`.

### Bugs
**1. When its search is cut short, a ruling is refused as unsupported, though the rules give the term.**
- Input: terms 1 (meḻa) and 2 (sefi), and the rules `link` parent gives 1, `link` spouse gives 2, and `same_term` second 2. People 1 and 2 are the parents of 3 to 11, who are all linked as each other's siblings. A chain of 8 spouse links runs from 3 to 1, through seven more people. A custodian sends `PUT /rulings/3/1 {"term_id":2}`.
- Right: a refusal that says the search was cut short. The chain gives sefi within the usual 8 links, and NOTES.md's rule 7 is that "a search that was cut short always says so".
- Seen: 409 `unsupported_term`, "the rules don't give that term for them", and nothing about the search, which went only 7 links. With eight children, the same rules and chain give sefi and the ruling gets 204. So the custodian is sent to look for a missing rule or link when there's none.

**2. The Greek iota subscript (U+0345) counts as a letter, and not as an accent.**
- Input: enter "Ἡρῴδης", and look up "ηρωδης". Then withhold that person, and enter "Ηρωδης", which is the same name without its marks.
- Right: the lookup finds them, since NOTES.md says that in a lookup "any combining mark counts as an accent". The second name is hidden, since a withheld name is matched ignoring accents.
- Seen: the lookup finds nobody, though "ηρωιδης" finds them, and "Ηρωδης" is shown. It was the only mark that a lookup didn't ignore.

**3. A withheld name hides longer words, if a vowel sign comes where they join.**
- Input: enter "राम" (Ram), "सीताराम" (Sitaram) and "रामायण" (Ramayan), and withhold the first.
- Right: the other two are shown. Each is one word, and NOTES.md says that "a name that's joined to other letters isn't hidden".
- Seen: all three names are null, and looking up "सीता" finds nobody.

### For the owner to decide
README.md or NOTES.md allows each of these, but each could hurt a user. I saw them all.
- **An explanation can give a withheld name away to someone who made no guess.** Withhold "Sonia", and ask what Nia calls her parent Tavi. The step is "Tavi is the parent of Nia, so [person 1] calls Tavi “meḻa”." Nia is named once and then numbered, which points at "so Nia". NOTES.md speaks only of confirming a guess.
- **Withholding a short name hides ordinary words.** With "Ora" withheld, the meaning "a sister or a female cousin" is null for everyone, because of "or a". Nothing tells a custodian why, and only releasing the name or rewording the meaning brings it back.
- **One more child can stop a settled question from being answered.** In bug 1's family with eight children, rule for sefi, and then add the ninth. `GET /people/3/calls/1` now gets 422, even after the ruling has lapsed. With `max_links=1` it gets 422 and "lower max_links or leave it out", and neither can help. It lasts until a custodian replaces or deletes the ruling, which the reply doesn't mention.
- **A slow question can show a name after it's withheld.** With nine children and 8 terms for each link, an answer arrived 6.5 s after `PUT /withheld/1` had returned 204, and had the name in it. The question had been asked first.
