# Notes

## What must always hold
1. I'm only given a term that the custodians' rules support along the path that I'm shown, which
   follows links that a family entered. That includes a preferred term.
2. A term is spelled exactly as its custodian entered it.
3. I see every term that any path gives, up to the length that the answer states, unless a custodian
   has settled which one I use. If one is preferred, all of the others are in `set_aside`.
4. Only the custodians' list prefers a term, and it never overrides a ruling that settles the pair.
   A tie between terms is never broken by ids, or by the order in which things were entered.
5. A search that was cut short always says so, and is never why I'm told that there's no path.
6. A withheld name never appears, even inside an explanation, and can't be spelled out by looking
   people up.
7. Once I get 204 for withholding a name or listing a form, it's hidden from every request that
   starts after that. Whatever is hidden stays hidden until a custodian releases it, whichever build
   saved it. Taking back a form never shows the person's own name or another form, even for a moment.
8. No account has over 500 forms listed, even with requests at the same time, and a person's own
   name can always be withheld.
9. A lookup by name lists only people whose names match, and its pages give me each of them once,
   whatever the `limit`.
10. Only custodians change terms, rules, rulings and preferences, or release a withheld name or a
    form of it.
11. Another family can't change or remove the people whom my family entered.
12. A request that's repeated with its key within a day never undoes what someone did in between.

## Other rules
These are the ones that neither SPEC.md nor README.md gives.

### Searches
- Two children of one parent aren't assumed to be siblings. That takes a link, or a rule such as "a
  mother's son is a brother".
- If several rules apply, all of their terms count. A narrower rule doesn't beat a wider one.
- Of two people who were born in the same year, neither is older.
- A length can't be searched in full if it has over 200,000 paths, or takes over 50 million looks at
  a link, counting dead ends.
- The refusal for too many paths, to a question or a ruling, says "there are too many paths between
  them to search". If a `max_links` was given, it says "there are too many paths, so lower max_links
  or leave it out".
- Only a search's paths are limited, and not the work of reducing them. So rules that overlap a lot
  make a question slow, and after 30 seconds the reply is 504. With nine children in a household, it
  takes 2 seconds if each link has 4 terms that all combine, and 15 seconds if it has 12.
- If a term has several shortest paths, or a preferred term has several left, the one shown goes by
  the links that were entered first.

### Rulings and preferences
- A ruling is for one speaker and one relative, in that direction, and stands when new terms turn
  up. Its path is searched even if that's past 8 links or the question's `max_links`. If the path
  has grown, a question with a short `max_links` goes as far as the new one, provided that a
  question with none would find it.
- A ruling lapses while the rules don't give its term, and applies again if they do. Meanwhile the
  answer has `has_lapsed_ruling`. If only a longer path gives the term, and the search is cut short
  of that, the answer has `is_cut_short` too, and isn't refused.
- A ruling with no `max_links` is checked as far as a question would be, counting the ruling that it
  replaces. But a term that's found within 8 links is accepted without looking further.
- For a `line` preference, the parent in a `child` link is the person whom the link leaves, who may
  be the speaker. Sibling and spouse links never count against a path.
- The list of preferences comes back with just the fields that were put, and may repeat one. A null
  in it gets 400, so a list that was read with a hidden note can't be put back as it is. A list with
  both a bad field and an unknown term gets 400.

### What a withheld name hides
- A term whose spelling is hidden is still listed, by its number and its meaning. If a name or a
  term would spell a withheld name with the words next to it in a sentence, it's shown there by
  number. The service's own words, such as "so" and "child", are used even if one is withheld.
- A withheld name is matched as whole words, ignoring case, accents, style, spaces and punctuation.
  So "Nia" hides "Nia2" and "2Nia", but not "NiaOrel" or "Niall", and "Ora2" doesn't hide "Ora25". A
  name isn't found in a script that has no spaces. README.md's known limits have the exceptions.
- Look-alike letters are different, unless Unicode says that they differ only by case, accent or
  style. "Søl" doesn't hide "Sol", nor a Latin letter its Cyrillic twin.
- Any Unicode space, or a zero-width one, splits the words of an own name that's turned around, and
  the parts of a lookup. Punctuation that stands alone, such as "-" or "†", isn't a word. A symbol
  such as "+", or a glottal stop written as "ʼ", counts as punctuation.
- A form is hidden only in the order that it was listed.
- Someone can confirm a guess at a withheld name: a namesake whom they enter is hidden, and so is a
  name in a sentence where it would complete the withheld one.

### Listing forms and taking them back
- A form counts against the account that first listed it, once for each person that it's listed for,
  until it's taken back or the person is released. A custodian's account has the same 500. A form
  that matches what's already withheld for that person costs nothing, and nor does one of the own
  name's two turned orders. Forms from before there was a quota count against no account.
- A request that would pass 500 is refused whole, with 409 `over_quota`, so it doesn't withhold the
  person's own name either. Its message says so.
- A custodian takes a form back from one person, whoever listed it. It has to match a whole form,
  and stays hidden if it's withheld for someone else. The reply is 204 whether or not the form was
  there, and 404 if the person isn't withheld.
- `DELETE /withheld/:person` gets 400 for an `also` that's empty or null too, and even if the person
  isn't withheld. A body that isn't a JSON object counts if it has "also" anywhere in it.
- `also` in the query of a request to withhold or to take back gets 400, and nothing is changed.

### Lookups
- People whose names are hidden count toward no page or `next`. That includes a namesake, even for a
  part of their name that isn't withheld. The forms in `also` aren't looked up either.
- In a lookup, any combining mark but the Greek iota subscript counts as an accent, including a
  vowel sign, so it's ignored and starts no word.
- Two parts of a lookup may match the same word, so "nia ni" finds "Nia". Its 100 characters are
  counted as they were typed, with any spaces and separate accents.

### People, links and terms
- One service holds one community, and everyone with an account can see all of its families.
- A family changes only the people whom it entered, and links that reach one of them.
- A person can't be renamed or removed while their name is withheld, or removed while a ruling is
  about them. A refused removal gets 409 with that reason, or with the first if both hold. Removing
  a person removes their links.
- Nobody can be linked to themselves, but they may have any number of parents and spouses. A link is
  listed from one end, so a `child` link comes back as `parent`.
- Two spellings are equivalent only if Unicode calls them canonically equivalent, so terms may
  differ in just case, accents or style. Terms that an earlier release saved both ways stay, and
  their meanings can be changed.
- Removing a term that's in use gets 409, which says so.

### Repeats and limits
- A request that was refused isn't remembered under its key, so its repeat is a new try, as is any
  repeat after a day. A repeat waits up to 10 seconds for a first request that's still running, such
  as a slow ruling, and then gets 503.
- A name or a spelling has up to 100 characters, and a meaning or a note up to 500.
- The service holds 20,000 people, 80,000 links, 2,000 terms and 20,000 rules. Once 20,000 names are
  withheld, a request with `also` is refused whole. People's own names count toward those 20,000,
  and a styled name or form counts twice.
