// The tables, and the rules that the database keeps for every route.
import server/db
import server/idempotency_sql

pub type Migrations {}

// At startup the server runs any of these that it hasn't run before. To change a table, add a step
// at the end, and never edit one that has run.
pub Migrations is db.Schema {
  steps = [
    db.app_id("502e5e0c587bb6df"),
    idempotency_sql.create_table,
    db.step(
      "create_account",
      """
        create table account (
          id bigserial primary key,
          name text not null,
          role text not null,
          token_hash bytea unique);
        insert into account (name, role) values ('admin', 'admin')
        """,
    ),
    db.step(
      "create_branch",
      "create table branch (id bigserial primary key, name text not null unique)",
    ),
    db.step(
      "create_chain",
      """
        create table chain (
          is_only_row boolean primary key default true check (is_only_row),
          time_zone text not null)
        """,
    ),
    db.step(
      "create_posting",
      """
        create table posting (
          manager_id bigint not null references account,
          branch_id bigint not null references branch,
          primary key (manager_id, branch_id))
        """,
    ),
    db.step(
      "create_shift",
      """
        create table shift (
          id bigserial primary key,
          worker_id bigint not null references account,
          branch_id bigint not null references branch,
          starts_at timestamptz not null,
          ends_at timestamptz not null check (ends_at > starts_at),
          constraint one_shift_at_a_time exclude using gist (
            int8range(worker_id, worker_id, '[]') with &&, tstzrange(starts_at, ends_at) with &&));
        create index on shift (worker_id, ends_at);
        create index on shift (starts_at, id);
        create table shift_change (
          id bigserial primary key,
          worker_id bigint not null references account,
          shift_id bigint not null,
          initiator text not null,
          made_by bigint not null references account,
          made_at timestamptz not null,
          old_branch_id bigint references branch,
          old_starts_at timestamptz,
          old_ends_at timestamptz,
          new_branch_id bigint references branch,
          new_starts_at timestamptz,
          new_ends_at timestamptz,
          check (num_nulls(old_branch_id, old_starts_at, old_ends_at) in (0, 3)),
          check (num_nulls(new_branch_id, new_starts_at, new_ends_at) in (0, 3)));
        create index on shift_change (worker_id, old_starts_at);
        create index on shift_change (worker_id, new_starts_at)
        """,
    ),
  ]
}
