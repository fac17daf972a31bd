stet 55 sha384:26ddffcae810c9e652173bd82c143449b901fbec22662ef3d37be99e9c436ea6b13803723d2f2c6d0cbd96cded67af8a

// All that this program may access.
limits src/main.stet
  may listen on ($HOST or 127.0.0.1):($PORT or 8080)
  may connect to $DATABASE_URL

  // One file says which rows a statement can reach. Plain SQL can reach any.
  only src/access may use server/tables
  nobody may use db.unchecked

  // A Screen that's made anywhere else might not have the withheld names, and would show them.
  only src/withheld_names may use src/screen.Screen.new

  // This needs no caller, so a route could release a name with it.
  only src/withheld_names may use src/access.withheld_names_to_upgrade

  // A `write` route ignores Idempotency-Key, so a retry could undo a later change.
  nobody may use verbs.Verbs.write
