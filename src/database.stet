// The tables, and where accounts are kept.
import server/api_keys_sql
import server/db
import server/idempotency_sql
import server/members_sql
import server/owned
import server/session_sql

pub const accounts: members_sql.Accounts = members_sql.Accounts {}

pub type Migrations {}

// At startup the server runs any of these that it hasn't run before. To change a table, add a step
// at the end, and never edit one that has run.
pub Migrations is db.Schema {
  steps = [
    db.app_id("7d7f928413e1438b"),
    members_sql.create_table,
    session_sql.create_table,
    idempotency_sql.create_table,
    owned.create_memberships_table,
    db.step(
      "create_team",
      "create table team (id text primary key, name text not null, created_by text not null)",
    ),
    db.step(
      "seats_belong_to_accounts",
      "alter table st_seat add constraint seat_has_account foreign key (who) references st_member on delete cascade",
    ),
    db.step(
      "create_chip",
      """
        create table chip (
          team_id text not null references team,
          name text not null,
          reference_hz bigint not null,
          dividers bigint[] not null,
          minimums jsonb not null,
          primary key (team_id, name))
        """,
    ),
    db.step(
      "create_board",
      """
        create table board (
          team_id text not null references team,
          name text not null,
          chip text not null,
          primary key (team_id, name),
          foreign key (team_id, chip) references chip);
        create index board_by_chip on board (team_id, chip)
        """,
    ),
    db.step(
      "create_mode",
      """
        create table mode (
          team_id text not null references team,
          board text not null,
          width bigint not null,
          height bigint not null,
          refresh_hz numeric(8, 3) not null,
          primary key (team_id, board, width, height, refresh_hz),
          foreign key (team_id, board) references board on delete cascade)
        """,
    ),
    api_keys_sql.create_table,
    api_keys_sql.membership_foreign_key,
    db.step(
      "create_invitation",
      """
        create table invitation (
          code_hash bytea primary key,
          team_id text not null references team,
          expires_at timestamptz not null);
        create index invitation_by_team on invitation (team_id)
        """,
    ),
    db.step(
      "index_team_by_creator",
      "create index concurrently if not exists team_by_creator on team (created_by)",
    ),
    // Earlier invitations have no known maker, so they end. An older build wouldn't end any at a
    // new password, so it mustn't start.
    db.step(
      "add_invitation_maker",
      """
        alter table invitation add column made_by text;
        delete from invitation;
        alter table invitation alter column made_by set not null;
        create index invitation_by_maker on invitation (made_by)
        """,
    ).block_rollback(),
    // An older build would give timings that break these limits, so it mustn't start. Each table
    // has a step of its own, so that neither is held while waiting for the other.
    db.step("add_chip_maximums", "alter table chip add column maximums jsonb").block_rollback(),
    db.step(
      "add_board_limits",
      "alter table board add column pixel_clock_hz jsonb, add column maximums jsonb",
    ).block_rollback(),
    // An older build would ignore this limit too.
    db.step(
      "add_board_max_error",
      "alter table board add column max_error_millihertz numeric(11, 3)",
    ).block_rollback(),
    // This only matters to saves that are under way, so an older build can do without it.
    db.step(
      "create_last_change",
      """
        create table last_change (
          team_id text not null references team,
          kind text not null,
          name text not null,
          number bigserial,
          made_at timestamptz not null default now(),
          primary key (team_id, kind, name))
        """,
    ).ignorable(),
    // A chip's save would miss the modes that an older build added meanwhile, so that mustn't
    // start.
    db.step(
      "create_last_post",
      """
        create table last_post (
          team_id text not null references team,
          board text not null,
          number bigserial,
          primary key (team_id, board),
          foreign key (team_id, board) references board on delete cascade)
        """,
    ).block_rollback(),
    db.step(
      "create_turn",
      """
        create table turn (
          team_id text not null references team,
          id bigserial,
          chip text not null,
          board text,
          holds_posts boolean not null default false,
          ends_at timestamptz not null,
          primary key (team_id, id))
        """,
    ).ignorable(),
  ]
}
