// The tables, and the rules that the database keeps about them.
import server/db
import server/idempotency_sql
import server/tables

pub type Migrations {}

// At startup the server runs any of these that it hasn't run before. To change a table, add a step
// at the end, and never edit one that has run.
pub Migrations is db.Schema {
  steps = [
    // Another app has another id, so neither starts on the other's database.
    db.app_id("f79f66f5759dc7cd"),
    idempotency_sql.create_table,
    db.step(
      "create_account",
      """
        create table account (
          id bigserial primary key,
          name text not null,
          role text not null check (role in ('assistant', 'painter')),
          token_hash bytea unique);
        insert into account (name, role) values ('painter', 'painter')
        """,
    ),
    db.step(
      "create_paint",
      """
        create table paint (
          id bigserial primary key,
          name text not null,
          name_key text not null unique)
        """,
    ),
  ]

  // Everyone in the studio shares these.
  plain = tables.plain(["paint"])
}
