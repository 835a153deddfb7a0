stet 55 sha384:26ddffcae810c9e652173bd82c143449b901fbec22662ef3d37be99e9c436ea6b13803723d2f2c6d0cbd96cded67af8a

// All that this program may access. If its code needs more, stet check says what to add.
limits src/main.stet
  may listen on ($HOST or 127.0.0.1):($PORT or 8080)
  may connect to $DATABASE_URL

  // Accounts are reached through access.stet. A sample's group has no owner, so its key is unchecked.
  only src/access, src/database may use server/tables
  only src/workup may use db.unchecked

  // A route takes a caller from access.stet, since the library's don't hold a token during a write.
  nobody may use http.SignedIn.admit, http.Staff.admit, http.MaybeStaff.admit, verbs.HasRole.admit
