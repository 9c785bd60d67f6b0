// The tables, and the rules that the database keeps for every route.
import server/db
import server/idempotency_sql

pub type Migrations {}

// At startup the server runs any of these that it hasn't run before. To change a table, add a step
// at the end, and never edit one that has run.
pub Migrations is db.Schema {
  steps = [
    db.app_id("502e5e0c587bb6df"),
    idempotency_sql.create_table,
    db.step(
      "create_account",
      """
        create table account (
          id bigserial primary key,
          name text not null,
          role text not null,
          token_hash bytea unique);
        insert into account (name, role) values ('admin', 'admin')
        """,
    ),
    db.step(
      "create_branch",
      "create table branch (id bigserial primary key, name text not null unique)",
    ),
    db.step(
      "create_chain",
      """
        create table chain (
          is_only_row boolean primary key default true check (is_only_row),
          time_zone text not null)
        """,
    ),
    db.step(
      "create_posting",
      """
        create table posting (
          manager_id bigint not null references account,
          branch_id bigint not null references branch,
          primary key (manager_id, branch_id))
        """,
    ),
  ]
}
