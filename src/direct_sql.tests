// Writes to a scene's database, going around the routes.
import sql
import server/db { Db }
import server/test_db

// Returns the database's reason for refusing the statement.
pub fn refusal(statement: sql.Statement) -> Text {
  with db.Pool = db.new_pool(), Db = test_db.of_scene() {
    db.transaction(tx => tx.execute(statement)) catch e { return "{e.detail()}" }
  }

  "it was accepted"
}
