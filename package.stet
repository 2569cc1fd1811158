stet 55 sha384:26ddffcae810c9e652173bd82c143449b901fbec22662ef3d37be99e9c436ea6b13803723d2f2c6d0cbd96cded67af8a

// All that this program may access.
limits src/main.stet
  may listen on ($HOST or 127.0.0.1):($PORT or 8080)
  may connect to $DATABASE_URL

  // One file says which rows a statement can reach.
  only src/access may use server/tables
  only src/spindles may use api_keys_sql.device_key_rights
  only src/people may use members.allowed_by_app
  nobody may use db.unchecked

  // A long read keeps its connection, so the file that writes to a client can't begin one.
  only src/batches may use db.each_batch, db.long_snapshot, db_query.Query.each_record_batch
  only src/exports may use http.BodyWriter.add

  // A search can be slow, so only the files that take a turn for it can run one. src/summaries only
  // builds the query for a list of parts.
  only src/result_pages, src/batches may use server/db_query except db_query.build, db_query.table, db_query.column, db_query.Query.rows
  only src/summaries may use db_query.Query.rows
  only src/part_pages, src/batches may use src/summaries.rows

  // So can any other read that nothing bounds. An export reads only the batches that were found.
  only src/turns, src/batches may use db.all
