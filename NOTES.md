# Notes

## Open questions
These are for the language center and its custodians. Each says what the service does meanwhile.

- **What if a withheld name is also a term, or someone else's name?** SPEC.md wants terms spelled
  exactly and withheld names never shown. So any text that has the name in it is left out whole,
  and never altered. The term is still listed, by its number and its meaning.
- **How long may a path be?** Everyone in a community is joined by countless roundabout paths. The
  service follows every path of up to 8 links, and the learner may ask for up to 12. A term that
  only a longer path gives isn't shown, and each answer says how far it looked.
- **May a custodian settle on a term that the rules don't give?** No, since only supported terms
  may be returned. They add the rule or the link first.
- **Does one service hold several communities?** No. Each community has its own database, and
  everyone with an account there can see all of its families.

## What must always hold
1. I'm only given a term that the custodians' rules support, along links that a family entered.
2. A term is spelled exactly as its custodian entered it.
3. If paths give different terms I see them all, unless a custodian has settled which one I use.
4. A withheld name never appears, even inside an explanation.
5. Only custodians change terms, rules and rulings, or release a withheld name.
6. Another family can't change or remove the people whom my family entered.
