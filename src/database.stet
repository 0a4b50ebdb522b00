// The tables.
import server/db
import server/db_rules
import server/idempotency_sql

pub type Migrations {}

// At startup the server runs any of these that it hasn't run before. To change a table, add a step
// at the end, and never edit one that has run.
pub Migrations is db.Schema {
  steps = [
    // Another app has another id, so neither starts on the other's database. Only change it if you
    // copy this project to begin a new app.
    db.app_id("bc5d802ee9093e23"),
    idempotency_sql.create_table,
    db.step(
      "create_account",
      """
        create table account (
          id bigserial primary key,
          name text not null,
          role text not null,
          token_hash bytea unique);
        insert into account (name, role) values ('admin', 'admin')
        """,
    ),
    db.step(
      "create_release",
      """
        create table release (
          id bigserial primary key,
          name text not null unique,
          released_at timestamptz not null);
        create index release_by_time on release (released_at, id)
        """,
    ),
    db.step(
      "create_request",
      """
        create table request (id text primary key);
        create table call (
          request_id text not null references request,
          id text not null,
          parent_id text,
          team text not null,
          operation text not null,
          start_us bigint not null,
          end_us bigint not null,
          background boolean not null,
          primary key (request_id, id),
          check (start_us between 0 and end_us))
        """,
    ),
    // Each upload saves its request's analysis, so that a ranking only has to add up rows. A blame
    // row repeats its request's start, which saves the ranking a join. A request's defaults only
    // last from when its first upload locks it until that upload saves.
    db.step(
      "create_blame",
      """
        alter table request
          add status text not null default 'incomplete',
          add started_at timestamptz not null default now(),
          add duration_us bigint,
          add check ((status = 'complete') = (duration_us is not null));
        create index request_by_start on request (started_at, id);
        create table blame (
          request_id text not null references request,
          team text not null,
          operation text not null,
          started_at timestamptz not null,
          delay_us bigint not null check (delay_us > 0),
          primary key (request_id, team, operation));
        create index blame_by_start on blame (started_at)
        """,
    ),
    db_rules.always(
      "blame_adds_up",
      "request",
      """
        coalesce(duration_us, 0) =
          (select coalesce(sum(delay_us), 0) from blame where request_id = request.id)
        """,
    ),
    // A ranking picks its requests and its blame separately, each by its own start, so the two have
    // to agree. This key replaces the one on the id alone, so that an upload costs no more.
    db.step(
      "key_request_by_start",
      "create unique index concurrently if not exists request_start_key on request (started_at, id)",
    ),
    db.step("drop_request_by_start", "drop index concurrently if exists request_by_start"),
    db.step(
      "blame_starts_with_request",
      """
        alter table blame
          add constraint blame_starts_with_request foreign key (started_at, request_id)
            references request (started_at, id) deferrable initially deferred not valid,
          drop constraint blame_request_id_fkey
        """,
    ),
    db.step(
      "validate_blame_starts",
      "alter table blame validate constraint blame_starts_with_request",
    ),
    // The default marks the blame that was saved before late calls and absurd durations had rules,
    // and any that an older build goes on to save. A request with no blame is the same under both.
    db.step(
      "add_blame_is_outdated",
      "alter table blame add is_outdated boolean not null default true",
    ),
    db.step(
      "index_outdated_blame",
      "create index concurrently if not exists outdated_blame on blame (started_at) where is_outdated",
    ),
    // Each name that a team has given up, and what that team is called now.
    db.step(
      "create_former_name",
      """
        create table former_name (name text primary key, current_name text not null);
        create index former_name_by_team on former_name (current_name)
        """,
    ),
    // So one lookup always finds a team's name, however often it has been renamed.
    db_rules.always(
      "current_name_is_not_former",
      "former_name",
      "not exists (select 1 from former_name other where other.name = former_name.current_name)",
    ),
  ]
}
