// The tables, and the rules that the database keeps for every route.
import server/db
import server/db_rules
import server/idempotency_sql

pub type Migrations {}

// At startup the server runs any of these that it hasn't run before. To change a table, add a step
// at the end, and never edit one that has run.
pub Migrations is db.Schema {
  steps = [
    db.app_id("502e5e0c587bb6df"),
    idempotency_sql.create_table,
    db.step(
      "create_account",
      """
        create table account (
          id bigserial primary key,
          name text not null,
          role text not null,
          token_hash bytea unique);
        insert into account (name, role) values ('admin', 'admin')
        """,
    ),
    db.step(
      "create_branch",
      "create table branch (id bigserial primary key, name text not null unique)",
    ),
    db.step(
      "create_chain",
      """
        create table chain (
          is_only_row boolean primary key default true check (is_only_row),
          time_zone text not null)
        """,
    ),
    db.step(
      "create_posting",
      """
        create table posting (
          manager_id bigint not null references account,
          branch_id bigint not null references branch,
          primary key (manager_id, branch_id))
        """,
    ),
    db.step(
      "create_shift",
      """
        create table shift (
          id bigserial primary key,
          worker_id bigint not null references account,
          branch_id bigint not null references branch,
          starts_at timestamptz not null,
          ends_at timestamptz not null check (ends_at > starts_at),
          constraint one_shift_at_a_time exclude using gist (
            int8range(worker_id, worker_id, '[]') with &&, tstzrange(starts_at, ends_at) with &&));
        create index on shift (worker_id, ends_at);
        create index on shift (starts_at, id);
        create table shift_change (
          id bigserial primary key,
          worker_id bigint not null references account,
          shift_id bigint not null,
          initiator text not null,
          made_by bigint not null references account,
          made_at timestamptz not null,
          old_branch_id bigint references branch,
          old_starts_at timestamptz,
          old_ends_at timestamptz,
          new_branch_id bigint references branch,
          new_starts_at timestamptz,
          new_ends_at timestamptz,
          check (num_nulls(old_branch_id, old_starts_at, old_ends_at) in (0, 3)),
          check (num_nulls(new_branch_id, new_starts_at, new_ends_at) in (0, 3)));
        create index on shift_change (worker_id, old_starts_at);
        create index on shift_change (worker_id, new_starts_at)
        """,
    ),
    db.step(
      "add_acceptance",
      """
        alter table shift_change add accepted_at timestamptz;
        create index on shift_change (shift_id)
        """,
    ),
    db_rules.on_update(
      "change_is_only_accepted",
      "shift_change",
      """
        old.accepted_at is null
        and (new.id, new.worker_id, new.initiator, new.made_by, new.made_at,
          new.old_branch_id, new.old_starts_at, new.old_ends_at,
          new.new_branch_id, new.new_starts_at, new.new_ends_at)
        is not distinct from (old.id, old.worker_id, old.initiator, old.made_by, old.made_at,
          old.old_branch_id, old.old_starts_at, old.old_ends_at,
          old.new_branch_id, old.new_starts_at, old.new_ends_at)
        """,
    ),
    db_rules.on_delete("change_is_kept", "shift_change", "false"),
    db.step(
      "create_request",
      """
        create table request (
          id bigserial primary key,
          worker_id bigint not null references account,
          shift_id bigint,
          status text not null default 'pending',
          old_branch_id bigint references branch,
          old_starts_at timestamptz,
          old_ends_at timestamptz,
          new_branch_id bigint references branch,
          new_starts_at timestamptz,
          new_ends_at timestamptz,
          check (num_nulls(shift_id, old_branch_id, old_starts_at, old_ends_at) in (0, 4)),
          check (num_nulls(new_branch_id, new_starts_at, new_ends_at) in (0, 3)));
        create index on request (worker_id, id);
        alter table shift_change
          add request_id bigint references request,
          add constraint worker_has_request check ((initiator = 'worker') = (request_id is not null)),
          add constraint request_is_used_once unique (request_id, worker_id)
        """,
    ),
    db_rules.on_insert(
      "change_was_requested",
      "shift_change",
      """
        new.request_id is null or exists (
          select 1 from request
          where id = new.request_id and status = 'approved' and worker_id = new.worker_id)
        """,
    ),
    db.step(
      "add_trades",
      """
        alter table request
          add partner_id bigint references account check (partner_id <> worker_id),
          add partner_shift_id bigint;
        create index on request (partner_id, id)
        """,
    ),
    db_rules.drop("change_was_requested"),
    db_rules.on_insert(
      "change_was_requested_or_traded",
      "shift_change",
      """
        new.request_id is null or exists (
          select 1 from request
          where id = new.request_id and status = 'approved'
            and new.worker_id in (worker_id, partner_id))
        """,
    ),
    db.step(
      "create_stretch",
      """
        create table stretch (
          id bigserial primary key,
          worker_id bigint not null references account,
          branch_id bigint not null references branch,
          starts_at timestamptz not null,
          ends_at timestamptz check (ends_at >= starts_at),
          constraint one_stretch_at_a_time exclude using gist (
            int8range(worker_id, worker_id, '[]') with &&, tstzrange(starts_at, ends_at) with &&));
        create index on stretch (worker_id, ends_at)
        """,
    ),
    db.step(
      "create_terms",
      """
        create table policy (from_day date primary key, terms jsonb not null);
        create table wage (
          worker_id bigint not null references account,
          from_day date not null,
          hourly_cents integer not null check (hourly_cents between 1 and 1000000),
          primary key (worker_id, from_day))
        """,
    ),
    db.step(
      "create_settlement",
      """
        create table settlement (
          id bigserial primary key,
          worker_id bigint not null references account,
          starts_at timestamptz not null,
          ends_at timestamptz not null check (ends_at > starts_at),
          scheduled_branch_id bigint references branch,
          worked_branch_id bigint references branch,
          initiator text not null,
          note text not null,
          settled_by bigint not null references account,
          settled_at timestamptz not null default now());
        create index on settlement (worker_id, starts_at)
        """,
    ),
    db.step(
      "create_payslip",
      """
        create table week (monday date primary key, is_closed boolean not null);
        create table payslip (
          id bigserial primary key,
          monday date not null references week,
          worker_id bigint not null references account,
          worked_minutes bigint not null,
          wage_cents bigint not null,
          premium_cents bigint not null,
          issued_by bigint not null references account,
          issued_at timestamptz not null default now());
        create index on payslip (worker_id, monday);
        create index on payslip (monday, id)
        """,
    ),
    db_rules.on_update("payslip_is_final", "payslip", "false"),
    db_rules.on_delete("payslip_is_kept", "payslip", "false"),
    db.step(
      "create_correction",
      """
        create table correction (
          id bigserial primary key,
          worker_id bigint not null references account,
          made_by bigint not null references account,
          made_at timestamptz not null default now(),
          note text not null,
          edits jsonb not null);
        create index on correction (worker_id, id)
        """,
    ),
    db_rules.on_update(
      "change_keeps_its_links",
      "shift_change",
      "(new.shift_id, new.request_id) is not distinct from (old.shift_id, old.request_id)",
    ),
    db_rules.on_update("time_zone_is_final", "chain", "false").ignorable(),
    db_rules.on_delete("time_zone_is_kept", "chain", "false").ignorable(),
    // The colon has Postgres read a name such as CET as a zone, and not as a fixed offset.
    db.step(
      "create_midnight",
      """
        create function chain_midnight(day date) returns timestamptz language sql stable
          return (select day::timestamp at time zone (':' || time_zone) from chain)
        """,
    ).ignorable(),
    // These are triggers of our own, since all who write under one of db_rules' would take turns,
    // and clocking would then make a closing start again. For the same reason, a write about the
    // last half hour or later doesn't read `week`. No week that recent can be closed.
    db.step(
      "fix_closed_weeks",
      """
        create function check_week_is_over() returns trigger language plpgsql as $$
        begin
          if chain_midnight(new.monday + 7) > now() - interval '30 minutes' then
            raise check_violation using message = 'that week is not over';
          end if;
          return null;
        end $$;
        create trigger closed_week_is_over after insert or update on week
          for each row when (new.is_closed) execute function check_week_is_over();

        create function check_open(altered tstzmultirange) returns void language plpgsql as $$
        begin
          if not altered && tstzrange(null, now() - interval '30 minutes') then return; end if;
          if exists (
            select 1 from week
            where is_closed and altered && tstzrange(chain_midnight(monday), chain_midnight(monday + 7))
          ) then
            raise check_violation using message = 'that alters a closed week';
          end if;
        end $$;

        create function check_span_is_open() returns trigger language plpgsql as $$
        declare
          was tstzmultirange := tstzmultirange();
          becomes tstzmultirange := tstzmultirange();
        begin
          if tg_op <> 'INSERT' then was := multirange(tstzrange(old.starts_at, old.ends_at)); end if;
          if tg_op <> 'DELETE' then becomes := multirange(tstzrange(new.starts_at, new.ends_at)); end if;
          if to_jsonb(old) - 'ends_at' = to_jsonb(new) - 'ends_at' then
            perform check_open((was - becomes) + (becomes - was));
          else
            perform check_open(was + becomes);
          end if;
          return null;
        end $$;
        create constraint trigger closed_stretch_is_fixed after insert or update or delete on stretch
          initially deferred for each row execute function check_span_is_open();
        create constraint trigger closed_settlement_is_fixed
          after insert or update or delete on settlement
          initially deferred for each row execute function check_span_is_open();

        create function check_terms_are_open() returns trigger language plpgsql as $$
        begin
          perform check_open(
            multirange(tstzrange(chain_midnight(least(old.from_day, new.from_day)), null)));
          return null;
        end $$;
        create constraint trigger closed_policy_is_fixed after insert or update or delete on policy
          initially deferred for each row execute function check_terms_are_open();
        create constraint trigger closed_wage_is_fixed after update or delete on wage
          initially deferred for each row execute function check_terms_are_open();

        -- A new worker's starting wage has no first day, and alters nothing that was paid.
        create constraint trigger closed_week_gains_no_wage after insert on wage
          initially deferred for each row when (new.from_day <> '0001-01-01')
          execute function check_terms_are_open()
        """,
    ).ignorable(),
    // A trade's partner makes the same move the other way.
    db_rules.on_insert(
      "change_is_what_was_requested",
      "shift_change",
      """
        new.request_id is null or exists (
          select 1 from request r
          where r.id = new.request_id and case when r.worker_id = new.worker_id
            then (r.old_branch_id, r.old_starts_at, r.old_ends_at, r.new_branch_id, r.new_starts_at, r.new_ends_at)
              is not distinct from (new.old_branch_id, new.old_starts_at, new.old_ends_at,
                new.new_branch_id, new.new_starts_at, new.new_ends_at)
            else (r.new_branch_id, r.new_starts_at, r.new_ends_at, r.old_branch_id, r.old_starts_at, r.old_ends_at)
              is not distinct from (new.old_branch_id, new.old_starts_at, new.old_ends_at,
                new.new_branch_id, new.new_starts_at, new.new_ends_at)
          end)
        """,
    ).ignorable(),
    db_rules.on_update(
      "request_is_only_answered",
      "request",
      """
        old.status = 'pending'
        and (new.worker_id, new.shift_id, new.partner_id, new.partner_shift_id,
          new.old_branch_id, new.old_starts_at, new.old_ends_at,
          new.new_branch_id, new.new_starts_at, new.new_ends_at)
        is not distinct from (old.worker_id, old.shift_id, old.partner_id, old.partner_shift_id,
          old.old_branch_id, old.old_starts_at, old.old_ends_at,
          old.new_branch_id, old.new_starts_at, old.new_ends_at)
        """,
    ).ignorable(),
    // The server says when a week starts and ends, since Postgres's copy of the zone's rules may be
    // older or newer. That only has to come close, and stands in for a closing that gave no times.
    db.step(
      "give_weeks_their_times",
      """
        alter table week add starts_at timestamptz, add ends_at timestamptz;

        create function times_of(week week) returns tstzrange language sql stable
          return tstzrange(
            coalesce(week.starts_at, chain_midnight(week.monday)),
            coalesce(week.ends_at, chain_midnight(week.monday + 7)));

        create or replace function check_week_is_over() returns trigger language plpgsql as $$
        begin
          if not times_of(new) @> tstzrange(
            chain_midnight(new.monday) + interval '2 hours',
            chain_midnight(new.monday + 7) - interval '2 hours'
          ) then
            raise check_violation using message = 'those are not the times of that week';
          end if;
          if upper(times_of(new)) > now() - interval '30 minutes' then
            raise check_violation using message = 'that week is not over';
          end if;
          return null;
        end $$;

        create or replace function check_open(altered tstzmultirange) returns void
        language plpgsql as $$
        begin
          if not altered && tstzrange(null, now() - interval '30 minutes') then return; end if;
          if exists (select 1 from week where is_closed and altered && times_of(week)) then
            raise check_violation using message = 'that alters a closed week';
          end if;
        end $$;

        create or replace function check_terms_are_open() returns trigger language plpgsql as $$
        begin
          if exists (
            select 1 from week where is_closed and monday + 7 > least(old.from_day, new.from_day)
          ) then
            raise check_violation using message = 'that alters a closed week';
          end if;
          return null;
        end $$
        """,
    ).ignorable(),
    db.step(
      "create_ration",
      """
        create table ration (
          worker_id bigint not null references account,
          day date not null,
          used integer not null,
          primary key (worker_id, day))
        """,
    ).ignorable(),
    // A week has to be over by Postgres's own reckoning too, or a write could give an early end.
    db.step(
      "wait_for_both_ends",
      """
        create or replace function check_week_is_over() returns trigger language plpgsql as $$
        begin
          if not times_of(new) @> tstzrange(
            chain_midnight(new.monday) + interval '2 hours',
            chain_midnight(new.monday + 7) - interval '2 hours'
          ) then
            raise check_violation using message = 'those are not the times of that week';
          end if;
          if greatest(new.ends_at, chain_midnight(new.monday + 7)) > now() - interval '30 minutes' then
            raise check_violation using message = 'that week is not over', constraint = 'week_is_over';
          end if;
          return null;
        end $$
        """,
    ).ignorable(),
    db.step(
      "index_request_by_shift",
      "create index concurrently if not exists request_by_shift on request (shift_id)",
    ),
    db.step(
      "index_request_by_start",
      "create index concurrently if not exists request_by_start on request (worker_id, new_starts_at)",
    ),
    db.step(
      "index_change_by_branch",
      "create index concurrently if not exists change_by_branch on shift_change (new_branch_id, new_starts_at)",
    ),
    db.step(
      "index_stretch_by_branch",
      "create index concurrently if not exists stretch_by_branch on stretch (branch_id, ends_at)",
    ),
    // An older build would close a week over a worker's dispute, so it must not start.
    db.step(
      "create_explanation",
      """
        create table explanation (
          id bigserial primary key,
          worker_id bigint not null references account,
          starts_at timestamptz not null,
          ends_at timestamptz not null check (ends_at > starts_at),
          answer text not null,
          note text not null,
          made_by bigint not null references account,
          made_at timestamptz not null);
        create index on explanation (worker_id, starts_at);
        create table explanation_part (
          explanation_id bigint not null references explanation,
          starts_at timestamptz not null,
          ends_at timestamptz not null check (ends_at > starts_at),
          scheduled_branch_id bigint references branch,
          worked_branch_id bigint references branch,
          primary key (explanation_id, starts_at))
        """,
    ).block_rollback(),
    db_rules.on_update("explanation_is_final", "explanation", "false"),
    db_rules.on_delete("explanation_is_kept", "explanation", "false"),
    db_rules.on_update("part_is_final", "explanation_part", "false"),
    db_rules.on_delete("part_is_kept", "explanation_part", "false"),
    // Like clocking, the running week's explanations don't read `week`. The two hours allow for the
    // server's copy of the zone's rules.
    db.step(
      "fix_closed_explanations",
      """
        create function is_in_running_week(moment timestamptz) returns boolean language sql stable
          return moment >= interval '2 hours' + chain_midnight(
            (select date_trunc('week', now() at time zone (':' || time_zone))::date from chain));

        create constraint trigger closed_week_gains_no_explanation after insert on explanation
          initially deferred for each row when (not is_in_running_week(new.starts_at))
          execute function check_span_is_open();
        create constraint trigger closed_week_gains_no_part after insert on explanation_part
          initially deferred for each row when (not is_in_running_week(new.starts_at))
          execute function check_span_is_open()
        """,
    ),
  ]
}
