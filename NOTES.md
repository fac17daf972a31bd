# Notes

## What must always hold
1. I'm only given a term that the custodians' rules support, along links that a family entered.
2. A term is spelled exactly as its custodian entered it.
3. I see every term that any path gives, up to the length that the answer states, unless a custodian
   has settled which one I use. If one is preferred, all of the others are in `set_aside`.
4. A withheld name never appears, even inside an explanation, and can't be spelled out by looking
   people up.
5. Only custodians change terms, rules, rulings and preferences, or release a withheld name or a
   form of it.
6. Another family can't change or remove the people whom my family entered.
7. A search that was cut short always says so, and is never why I'm told that there's no path.
8. Taking back a form never shows the person's own name, or any form that wasn't taken back, even for
   a moment.
9. Whatever is hidden stays hidden until a custodian releases it, even across an upgrade.
10. No account has over 500 forms listed, even with requests at the same time, and a person's own
    name can always be withheld.
11. A preferred term is one that the rules give along the path that I'm shown.
12. Only the custodians' list prefers a term. A tie between terms is never broken by ids, or by the
    order in which things were entered.
13. A ruling that settles a pair is never overridden by a preference.
14. Looking people up by name never lists someone whose name doesn't match.
15. Paging through a lookup gives me each result once, whatever the `limit`.
16. Once I get 204 for withholding a name or listing a form, it's hidden from every request that
    starts after that, whichever build saved the earlier ones.
17. A request that's repeated with its key within a day never undoes what someone did in between.

## Other rules
- Paths follow only the links that were entered, and pass through nobody twice. Two children of one
  parent aren't assumed to be siblings: that takes a rule, such as "a mother's son is a brother".
- A length can't be searched in full if it has over 200,000 paths, or takes over 50 million looks at
  a link, counting dead ends. An answer never comes from only some of the paths of its length.
- The refusal for too many paths, to a question or a ruling, says "there are too many paths between
  them to search". If a `max_links` was given, it says "there are too many paths, so lower max_links or
  leave it out".
- Only a search's paths are limited, and not the work of reducing them. So rules that overlap a lot
  make a question slow, and after 30 seconds the reply is 504. With nine children in a household, it
  takes 2 seconds if each link has 4 terms that all combine, and 15 seconds if it has 12.
- If several rules apply, all of their terms count. A narrower rule doesn't beat a wider one.
- A condition isn't met if the sex or a birth year is missing. Of two people who were born in the
  same year, neither is older.
- A custodian can only settle on a term that the rules give, so they add the rule or the link first.
- A ruling is for one speaker and one relative, in that direction. It stands when new terms turn
  up, and a question is always searched at least as far as the ruling's path went, even past 8
  links or the question's `max_links`. If that path has grown, a question with a short `max_links`
  goes as far as the new one, provided that a question with none would find it.
- If links or rules change so that only a longer path gives a ruling's term, and the search is cut
  short of that, the answer has `has_lapsed_ruling` and `is_cut_short`, and isn't refused.
- A ruling with no `max_links` is checked as far as a question would be, counting the ruling that it
  replaces. But a term that's found within 8 links is accepted without looking further.
- A ruling lapses while the rules don't give its term, and the answer then has `has_lapsed_ruling`.
  It applies again if they do.
- Preferences never change how far a search goes, `is_cut_short`, or what's refused. A custodian can
  rule for a term that was set aside.
- For a `line` preference, the parent in a `child` link is the person whom the link leaves, who may be
  the speaker. Sibling and spouse links never count against a path.
- If the preferred term has several shortest paths left, the one shown goes by the links that were
  entered first, as it does for any other term.
- The list of preferences comes back with just the fields that were put, and may repeat one. A null in
  it gets 400, so a list that was read with a hidden note can't be put back as it is. A list with both
  a bad field and an unknown term gets 400.
- A family changes only the people whom it entered, and links that reach one of them.
- Any family may withhold anyone's name, and needs no approval. It's then hidden from everyone,
  custodians included, and wherever it's written: in a namesake's name, a spelling, a meaning or a
  note. Such a text is null in a reply, and `[person 2]` or `[term 3]` in a sentence. It's never
  altered, and such a term is still listed, by its number and its meaning.
- If a name or a term would spell a withheld name with the words next to it in a sentence, it's
  shown there by number.
- A withheld name is matched as whole words, ignoring case, accents, spaces, punctuation and styles
  of letter such as full-width. A word also ends wherever a letter meets a digit, so "Nia" hides
  "Nia2" and "2Nia", but "Ora2" doesn't hide "Ora25". A part of a name, a nickname, or a form with a
  suffix is hidden only if it's listed in `also`, apart from README.md's known limits.
- When a person's own name is turned around, any Unicode space splits its words, and so does a
  zero-width one. Punctuation that stands alone, such as "-" or "†", isn't a word. A form in `also`
  is hidden only in the order that it was listed. Listing one of the name's two turned orders costs
  nothing, and taking it back doesn't show it.
- A name that's joined to other letters isn't hidden. "Nia" doesn't hide "Niaku", "NiaOrel" or "Niall",
  and a name isn't found in a script that has no spaces. But a vowel sign ends a word here.
- Look-alike letters are different, unless Unicode says that they differ only by case, accent or
  style. "Ŋala" doesn't hide "Ngala", nor "Søl" "Sol", nor a Latin letter its Cyrillic twin.
- The service's own words, such as "so" and "child", are used even if one is a withheld name.
- Someone can confirm a guess at a withheld name: a namesake whom they enter is hidden, and so is a
  name in a sentence where it would complete the withheld one.
- A lookup by name never lists someone whose name is hidden, for any role, and they count toward no
  page or `next`. That includes a namesake, even by a part of their name that isn't withheld. Otherwise
  a name could be worked out a letter at a time, so rule 4 comes before listing everyone who matches.
  The forms in `also` aren't looked up either.
- In a lookup, any Unicode space splits what was typed, and so does a zero-width one. A symbol such as
  "+", or a glottal stop written as "ʼ", counts as punctuation, as it does in a withheld name. Any
  combining mark but the Greek iota subscript counts as an accent, including a vowel sign, so it's
  ignored and starts no word.
- Two parts of a lookup may match the same word, so "nia ni" finds "Nia". Its 100 characters are counted
  as they were typed, with any spaces and separate accents.
- A custodian takes a form back from one person, whoever listed it. It has to match a whole form,
  ignoring case, accents, spaces, punctuation and style, and stays hidden if it's withheld for someone
  else. The reply is 204 whether or not the form was there, and 404 if the person isn't withheld.
- `DELETE /withheld/:person` gets 400 for an `also` that's empty or null too, and even if the person
  isn't withheld. A body that isn't a JSON object counts if it has "also" anywhere in it.
- `also` in the query of a request to withhold or to take back gets 400, and nothing is changed.
- A form counts against the account that first listed it, once for each person that it's listed for,
  until it's taken back or the person is released. A custodian's account has the same 500. A form
  that's already withheld for that person, in any case, accents, spaces, punctuation or style, costs
  nothing and isn't saved again. Forms from before there was a quota count against no account.
- A request that would pass 500 is refused whole, with 409 `over_quota`, so it doesn't withhold the
  person's own name either. Its message says so.
- A person can't be renamed or removed while their name is withheld, or removed while a ruling is
  about them. A refused removal gets 409 with that reason, or with the first if both hold. Removing a
  person removes their links.
- Nobody can be linked to themselves, or be their own ancestor. They may have any number of parents
  and spouses. A link is listed from one end, so a `child` link comes back as `parent`.
- A term can't be added with, or respelled to, a spelling that Unicode calls canonically equivalent to
  another term's. One that differs in case, accents or style is fine. Terms that were saved both ways
  before stay, and their meanings can be changed.
- A term that a rule, a ruling or a preference uses can't be removed, and the 409 says so.
- One service holds one community, and everyone with an account can see all of its families.
- An `Idempotency-Key` belongs to one account, and is kept for a day. A request that was refused isn't
  remembered, so its repeat is a new try. A repeat waits up to 10 seconds for a first request that's
  still running, such as a slow ruling, and then gets 503.
- The admin can read, but changes only accounts.
- A name or a spelling has up to 100 characters, and a meaning or a note up to 500. The service
  holds 20,000 people, 80,000 links, 2,000 terms and 20,000 rules. Once 20,000 names are withheld,
  a request with `also` is refused whole, but a person's own name can always be withheld without it.
  People's own names count toward those 20,000, and a styled name or form counts twice.
