stet 55 sha384:26ddffcae810c9e652173bd82c143449b901fbec22662ef3d37be99e9c436ea6b13803723d2f2c6d0cbd96cded67af8a

// All that this program may access. If its code needs more, stet check says what to add.
limits src/main.stet
  may listen on ($HOST or 127.0.0.1):($PORT or 8080)
  may connect to $DATABASE_URL

  // One file says which rows a statement can reach. Plain SQL can reach any (stet doc POSTGRES).
  only src/access may use server/tables
  only src/casts, src/upload_csv may use src/cast_csv.read_stored
  only src/corrections may use src/access.Scientist.correctable_casts
  only src/people may use members.allowed_by_app
  only src/reprocessing may use src/access.admit_job
  only src/reprocessing may use src/access.Scientist.queueable_casts
  only src/trims may use src/access.Scientist.trimmable_casts
  only src/vessels may use api_keys_sql.device_key_rights
  nobody may use db.unchecked
