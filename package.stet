stet 55 sha384:26ddffcae810c9e652173bd82c143449b901fbec22662ef3d37be99e9c436ea6b13803723d2f2c6d0cbd96cded67af8a

// All that this program may access.
limits src/main.stet
  may listen on ($HOST or 127.0.0.1):($PORT or 8080)
  may connect to $DATABASE_URL

  // One file says which rows a statement can reach. Plain SQL can reach any.
  only src/access may use server/tables
  nobody may use db.unchecked

  // Only these modules read who rode. They give the others counts, or a Coverage, which keeps that
  // private.
  only src/surveys may use src/access.witnesses, src/access.editable_witnesses
  only src/hops may use src/access.hops, src/access.editable_hops
