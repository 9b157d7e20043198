// The tables, and the rules that the database keeps whichever route writes to them.
import server/db
import server/idempotency_sql

pub type Migrations {}

// At startup the server runs any of these that it hasn't run before. To change a table, add a step
// at the end, and never edit one that has run. For a rule that spans rows, such as a total, add a
// step from server/db_rules.
pub Migrations is db.Schema {
  steps = [
    // Another app has another id, so neither starts on the other's database. Only change it if you
    // copy this project to begin a new app.
    db.app_id("958e87404a9f6fdd"),
    idempotency_sql.create_table,
    db.step(
      "create_account",
      """
        create table account (
          id bigserial primary key,
          name text not null,
          role text not null check (role in ('volunteer', 'coordinator')),
          token_hash bytea unique);
        insert into account (name, role) values ('admin', 'coordinator')
        """,
    ),
    db.step(
      "create_route",
      """
        create table route (
          id bigserial primary key,
          name text not null,
          outbound text[] not null,
          inbound text[] not null)
        """,
    ),
    db.step(
      "create_order",
      """
        create table survey (
          id bigserial primary key,
          route_id bigint not null references route,
          direction text not null check (direction in ('outbound', 'inbound')),
          band text not null check (band in ('morning', 'midday', 'evening', 'night')),
          unique (route_id, direction, band));
        create table survey_order (
          id bigserial primary key,
          title text not null,
          issued_at timestamptz not null default now(),
          closed_at timestamptz);
        create table order_survey (
          order_id bigint not null references survey_order,
          survey_id bigint not null references survey,
          primary key (order_id, survey_id));
        create index order_by_survey on order_survey (survey_id)
        """,
    ),
  ]
}
