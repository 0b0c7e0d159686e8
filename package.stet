stet 55 sha384:26ddffcae810c9e652173bd82c143449b901fbec22662ef3d37be99e9c436ea6b13803723d2f2c6d0cbd96cded67af8a

// All that this program may access.
limits src/main.stet
  may listen on ($HOST or 127.0.0.1):($PORT or 8080)
  may connect to $DATABASE_URL

  // One file says which rows a statement can reach. Plain SQL could reach any.
  only src/access may use server/tables, api_keys_sql.tenant, owned.owner_by_row_in
  only src/access may use owned.Whole.any_owner_read, members_sql.member_names
  nobody may use db.unchecked

  // Only its question keeps one team's entries from another's.
  only src/solutions may use cached.any_answer

  // A save's turn is written apart from the change that its idempotency key stands for.
  only src/turns may use db.beside_the_request

  // Any other opt-out could be a way round those lines.
  only src/script_keys may use idempotency_sql.write
  nobody may use other opt-outs
