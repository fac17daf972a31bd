# Notes

## Open questions
These are for the language center and its custodians. Each says what the service does meanwhile.

- **What if a withheld name is also a term, or someone else's name?** SPEC.md wants terms spelled
  exactly and withheld names never shown. So any text that has the name in it is left out whole,
  and never altered. The term is still listed, by its number and its meaning.
- **How long may a path be?** Everyone in a community is joined by countless roundabout paths. The
  service follows every path of up to 8 links, and the learner may ask for up to 12. A term that
  only a longer path gives isn't shown, and each answer says how far it looked.
- **May a custodian settle on a term that the rules don't give?** No, since only supported terms
  may be returned. They add the rule or the link first.
- **Does one service hold several communities?** No. Each community has its own database, and
  everyone with an account there can see all of its families.

## What must always hold
1. I'm only given a term that the custodians' rules support, along links that a family entered.
2. A term is spelled exactly as its custodian entered it.
3. If paths give different terms I see them all, unless a custodian has settled which one I use.
4. A withheld name never appears, even inside an explanation.
5. Only custodians change terms, rules and rulings, or release a withheld name.
6. Another family can't change or remove the people whom my family entered.

## Other rules
- Paths follow only the links that were entered, and pass through nobody twice. Two children of one
  parent aren't assumed to be siblings: that takes a rule, such as "a mother's son is a brother".
- A question with over 200,000 paths, or a search with too many dead ends, gets 422, and never a
  partial answer. Asking with a lower `max_links` helps.
- If several rules apply, all of their terms count. A narrower rule doesn't beat a wider one.
- A condition isn't met if the sex or a birth year is missing. Of two people who were born in the
  same year, neither is older.
- A ruling is for one speaker and one relative, in that direction. It stands when new terms turn
  up, and a question is always searched at least as far as the ruling's path went.
- A ruling lapses while the rules don't give its term, and the answer then has `has_lapsed_ruling`.
  It applies again if they do.
- A family changes only the people whom it entered, and links that reach one of them.
- Any family may withhold anyone's name. It's then hidden from everyone, custodians included, and
  wherever it's written: in a namesake's name, a spelling, a meaning or a note. Such a text is null
  in a reply, and `[person 2]` or `[term 3]` in a sentence.
- A withheld name is matched as whole words, ignoring case, accents, spaces and punctuation. A part
  of it, a nickname, or a form with a suffix is hidden only if it's listed in `also`. The service's
  own words, such as "parent", aren't screened.
- A person can't be renamed or removed while their name is withheld, or removed while a ruling is
  about them. Removing a person removes their links.
- Nobody can be linked to themselves, or be their own ancestor. They may have any number of parents
  and spouses. A link is listed from one end, so a `child` link comes back as `parent`.
- No two terms have exactly the same spelling, and one that a rule or a ruling uses can't be removed.
- The admin can read, but changes only accounts.
- A name or a spelling has up to 100 characters, and a meaning or a note up to 500. The service
  holds 20,000 people, 80,000 links, 2,000 terms and 20,000 rules. Once 20,000 names are withheld,
  `also` is refused, but a person's own name can always be withheld.
