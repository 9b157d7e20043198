// Writes to a scene's database, going around the routes.
import sql
import server/db { Db }
import server/test_db
import ./database { Rule }

// Returns the database's reason for refusing the statement.
pub fn refusal(statement: sql.Statement) -> Text {
  with db.Pool = db.new_pool(), Db = test_db.of_scene() {
    db.transaction(tx => tx.execute(statement)) catch e { return "{e.detail()}" }
  }

  "it was accepted"
}

// Returns the rule that the statement is refused for. Only its whole name counts.
pub fn broken_rule(statement: sql.Statement) -> Rule? {
  refusal(statement).split_in(name_breaks).filter_map(word => Rule.from_name(word)).first()
}

const name_breaks = ascii_set_where(c => c is not 'a'..='z' | '0'..='9' | '_')
