// The rules that the database keeps today, whichever route writes to it, and then the steps that
// made its tables and those rules.
import server/db
import server/db_rules
import server/idempotency_sql

// Every named rule that's in force. A step below has its SQL, under the same name, and a test
// compares this list with what the steps leave in the database.
//
// Besides these, the tables' keys give a trip one repayment, strike each leg off an assignment
// once, and make a volunteer a witness to a leg once in each version, by their own trip in that
// survey. A plain check keeps a trip's credited legs among those that it reported.
pub type Rule =
  // ## Trips
  // A volunteer's trips never overlap in time, so a ride can't be sent and repaid twice.
  | one_ride_at_a_time
  // A new trip is in the band in which its rider boarded. A late one is in the band that ended less
  // than 30 minutes before that.
  | trip_is_in_its_band
  // Only an assignment's ride can be late.
  | late_trip_is_assigned
  // A trip covers each leg that it rides, and each that it reports if that's of the same version.
  | covers_what_it_rides
  | covers_what_it_reports
  // The legs that a new trip rides and covers are those of any pending assignment's version.
  | stretches_are_as_assigned
  // Only a trip's fare changes, or its verdict from `not_needed` to `needed_later`. Otherwise it
  // could be moved to another time, and the ride sent again. The last five cover later columns.
  | only_a_fare_is_corrected_or_made_due
  | covered_stretch_is_final
  | ridden_stretch_is_final
  | trip_version_is_final
  | stretch_version_is_final
  | lateness_is_final
  // A trip that's removed leaves a record, so that it counts toward its rider's daily limit. One
  // that a repayment, a witness or an assignment refers to can't be removed, since those are all
  // kept.
  | trip_is_kept_unless_withdrawn

  // ## Witnesses
  // In its own version of the route, a trip is a witness to exactly its credited legs.
  | witnessed_as_credited_in_its_version
  // A trip that wasn't needed is `needed_later` exactly if it's a witness in a later version.
  | needed_later_as_witnessed
  // A leg's witnesses all boarded in its survey's band.
  | late_trip_is_no_witness
  // A trip that has been a witness can never be taken back.
  | witness_is_kept

  // ## Assignments
  // A volunteer has at most one pending assignment in a survey.
  | one_pending
  // An assignment is never removed or given other terms, and only changes while it's pending.
  | assignment_is_kept
  | promise_is_final
  | assignment_version_is_final
  | assignment_is_used_once
  // A new trip strikes off each leg that's left and that it rode, or reported in the assignment's
  // version. If it only covers one, it's `assigned` unless the spare ride has been used.
  | met_assignment_is_used_in_its_version
  // A trip is `assigned` exactly if it struck a leg off, was a spare ride or finished an
  // assignment.
  | assigned_as_judged
  // A leg, the spare ride or a whole assignment isn't lost to a trip that didn't meet it.
  | struck_leg_was_ridden
  | spare_ride_was_met
  | ridden_assignment_was_met
  // A leg isn't given back to repay a second ride.
  | struck_leg_is_final
  | struck_leg_is_kept
  // An assignment only becomes `ridden` when no leg is left, by a trip that struck one off.
  | ridden_when_no_leg_is_left
  // The trip that finished an assignment has a repayment.
  | assigned_ride_is_repaid

  // ## Money
  // A trip has a repayment of its fare exactly if its verdict is one that's repaid.
  | repaid_as_judged
  | repayment_is_kept
  // A repayment doesn't change once it's in a payout, and nor does a payout once it's paid.
  | fare_is_gathered_once
  | payout_is_paid_once
  // A payout's total is the sum of its repayments, and none is above its `max_fare`.
  | payout_adds_up
  | no_fare_above_max

  // ## Routes and surveys
  // A route only changes to its next version, while the last is kept as it was, and a survey never
  // changes. Otherwise riders would become witnesses to legs that they never rode.
  | route_is_final_in_each_version
  | past_route_is_final
  | past_route_is_kept
  | survey_is_final
  // A new trip or assignment refers to its route's latest version.
  | is_of_latest_version

  // ## Accounts
  // The admin's token is a setting, so a stored one would be a second way in.
  | admin_has_no_stored_token

pub type Migrations {}

// At startup the server runs any of these that it hasn't run before. To change a table, add a step
// at the end, and never edit one that has run. For a rule that spans rows, such as a total, add a
// step from server/db_rules, and list it in Rule. A rule that's marked "Dropped" no longer holds.
pub Migrations is db.Schema {
  steps = [
    // Another app has another id, so neither starts on the other's database. Only change it if you
    // copy this project to begin a new app.
    db.app_id("958e87404a9f6fdd"),
    idempotency_sql.create_table,
    db.step(
      "create_account",
      """
        create table account (
          id bigserial primary key,
          name text not null,
          role text not null check (role in ('volunteer', 'coordinator')),
          token_hash bytea unique);
        insert into account (name, role) values ('admin', 'coordinator')
        """,
    ),
    db.step(
      "create_route",
      """
        create table route (
          id bigserial primary key,
          name text not null,
          outbound text[] not null,
          inbound text[] not null)
        """,
    ),
    db.step(
      "create_order",
      """
        create table survey (
          id bigserial primary key,
          route_id bigint not null references route,
          direction text not null check (direction in ('outbound', 'inbound')),
          band text not null check (band in ('morning', 'midday', 'evening', 'night')),
          unique (route_id, direction, band));
        create table survey_order (
          id bigserial primary key,
          title text not null,
          issued_at timestamptz not null default now(),
          closed_at timestamptz);
        create table order_survey (
          order_id bigint not null references survey_order,
          survey_id bigint not null references survey,
          primary key (order_id, survey_id));
        create index order_by_survey on order_survey (survey_id)
        """,
    ),
    // Nobody is on two buses at once, so a trip that overlaps its rider's other one is the same
    // ride. The volunteer's id is made a range so that the constraint needs no extension.
    db.step(
      "create_trip",
      """
        create table trip (
          id bigserial primary key,
          volunteer_id bigint not null references account,
          survey_id bigint not null references survey,
          boarded_at timestamptz not null,
          alighted_at timestamptz not null check (boarded_at < alighted_at),
          fare numeric(6, 2) not null check (fare >= 0),
          stops text[] not null,
          reported_legs bigint[] not null,
          credited_legs bigint[] not null check (credited_legs <@ reported_legs),
          submitted_at timestamptz not null default now(),
          unique (volunteer_id, id, survey_id),
          constraint one_ride_at_a_time exclude using gist (
            int8range(volunteer_id, volunteer_id, '[]') with &&,
            tstzrange(boarded_at, alighted_at) with &&));
        create index trip_by_submission on trip (volunteer_id, submitted_at);
        create index trip_by_survey on trip (survey_id, id)
        """,
    ),
    // A witness is the rider of a trip in the same survey, and so in the same direction and band.
    db.step(
      "create_witness",
      """
        create table witness (
          survey_id bigint not null,
          leg bigint not null,
          volunteer_id bigint not null,
          trip_id bigint not null,
          primary key (survey_id, leg, volunteer_id),
          foreign key (volunteer_id, trip_id, survey_id) references trip (volunteer_id, id, survey_id))
        """,
    ),
    db.step(
      "create_hop",
      """
        create table hop (
          survey_id bigint not null references survey,
          volunteer_id bigint not null references account,
          from_key text not null,
          to_key text not null,
          from_name text not null,
          to_name text not null,
          is_expected boolean not null,
          primary key (survey_id, from_key, to_key, volunteer_id))
        """,
    ),
    db.step(
      "create_repayment",
      """
        alter table trip add verdict text not null;
        alter table trip add unique (volunteer_id, id);
        create table repayment (
          trip_id bigint primary key,
          volunteer_id bigint not null,
          amount numeric(6, 2) not null,
          foreign key (volunteer_id, trip_id) references trip (volunteer_id, id));
        create index repayment_by_volunteer on repayment (volunteer_id, trip_id)
        """,
    ),
    db_rules.always(
      "repaid_as_judged",
      "trip",
      """
        (verdict not in ('not_needed', 'order_closed'))
          = exists (select 1 from repayment where trip_id = trip.id and amount = trip.fare)
        """,
    ),
    db.step(
      "create_assignment",
      """
        create table assignment (
          id bigserial primary key,
          volunteer_id bigint not null references account,
          survey_id bigint not null references survey,
          start_position bigint not null check (start_position >= 0),
          end_position bigint not null check (end_position > start_position),
          from_name text not null,
          to_name text not null,
          assigned_at timestamptz not null default now(),
          status text not null default 'pending' check (status in ('pending', 'ridden', 'withdrawn')),
          trip_id bigint check ((trip_id is not null) = (status = 'ridden')),
          unique (volunteer_id, trip_id),
          foreign key (volunteer_id, trip_id, survey_id)
            references trip (volunteer_id, id, survey_id));
        create unique index one_pending on assignment (volunteer_id, survey_id)
          where status = 'pending';
        create index assignment_by_survey on assignment (survey_id, id);
        create index assignment_by_trip on assignment (trip_id)
        """,
    ),
    db_rules.always(
      "assigned_ride_is_repaid",
      "assignment",
      "trip_id is null or exists (select 1 from repayment where trip_id = assignment.trip_id)",
    ),
    db_rules.on_update("assignment_is_used_once", "assignment", "old.status = 'pending'"),
    db.step(
      "create_payout",
      """
        create table payout (
          id bigserial primary key,
          volunteer_id bigint not null references account,
          total numeric(16, 2) not null,
          gathered_by bigint not null,
          paid_at timestamptz,
          reference text check ((reference is null) = (paid_at is null)),
          unique (volunteer_id, id));
        alter table repayment add payout_id bigint,
          add foreign key (volunteer_id, payout_id) references payout (volunteer_id, id);
        create index repayment_by_payout on repayment (payout_id, volunteer_id)
        """,
    ),
    db_rules.always(
      "payout_adds_up",
      "payout",
      "total = (select coalesce(sum(amount), 0) from repayment where payout_id = payout.id)",
    ),
    db_rules.on_update("fare_is_gathered_once", "repayment", "old.payout_id is null"),
    db_rules.on_update("payout_is_paid_once", "payout", "old.paid_at is null"),
    // Dropped, and replaced by only_a_fare_is_corrected_or_made_due.
    db_rules.on_update(
      "only_a_fare_is_corrected",
      "trip",
      """
        new.id = old.id and new.volunteer_id = old.volunteer_id and new.survey_id = old.survey_id
          and new.boarded_at = old.boarded_at and new.alighted_at = old.alighted_at
          and new.stops = old.stops and new.reported_legs = old.reported_legs
          and new.credited_legs = old.credited_legs and new.verdict = old.verdict
          and new.submitted_at = old.submitted_at
        """,
    ),
    // Dropped, and replaced by trip_is_kept_unless_withdrawn.
    db_rules.on_delete("trip_is_kept", "trip", "false"),
    db_rules.on_delete("repayment_is_kept", "repayment", "false"),
    // Dropped, and replaced by route_is_final_in_each_version.
    db_rules.on_update("route_is_final", "route", "false"),
    db_rules.on_update("survey_is_final", "survey", "false"),
    // As a step from db_rules, this would have all of a survey's riders take turns to commit. A
    // plain trigger is enough, since neither the trip's time nor the survey can change later. It
    // fails with a broken rule's code, which is a 500, since a check's would blame the rider.
    // add_late_trip replaces its function.
    db.step(
      "trip_is_in_its_band",
      """
        create function trip_is_in_its_band() returns trigger language plpgsql as $$
        declare
          boarding_hour int := extract(hour from new.boarded_at at time zone 'UTC');
          boarding_band text := case
            when boarding_hour between 5 and 9 then 'morning'
            when boarding_hour between 10 and 14 then 'midday'
            when boarding_hour between 15 and 19 then 'evening'
            else 'night' end;
        begin
          if not exists (select 1 from survey where id = new.survey_id and band = boarding_band) then
            raise sqlstate '23R01' using constraint = 'trip_is_in_its_band';
          end if;
          return new;
        end $$;
        create trigger trip_is_in_its_band before insert on trip
          for each row execute function trip_is_in_its_band()
        """,
    ),
    db.step(
      "index_witness_by_trip",
      "create index concurrently if not exists witness_by_trip on witness (trip_id)",
    ),
    // Dropped, and replaced by witnessed_as_credited_in_its_version.
    db_rules.always(
      "witnessed_as_credited",
      "trip",
      "credited_legs = array(select leg from witness where trip_id = trip.id order by leg)",
    ),
    // These are null in a trip that an older build saved. add_stretch_version replaces the check.
    db.step(
      "add_covered_stretch",
      """
        alter table trip add covered_start bigint, add covered_end bigint,
          add constraint covers_what_it_reports
            check (covered_start <= all (reported_legs) and covered_end > all (reported_legs))
        """,
    ),
    db_rules.on_update(
      "covered_stretch_is_final",
      "trip",
      """
        new.covered_start is not distinct from old.covered_start
          and new.covered_end is not distinct from old.covered_end
        """,
    ),
    // Dropped, and replaced by met_assignment_is_used_in_its_version.
    db_rules.on_insert(
      "met_assignment_is_ridden",
      "trip",
      """
        not exists (
          select 1 from assignment
          where volunteer_id = new.volunteer_id and survey_id = new.survey_id
            and status = 'pending' and assigned_at <= new.alighted_at
            and (start_position < new.covered_end and new.covered_start < end_position
              or int8range(start_position, end_position) @> any (new.reported_legs)))
        """,
    ),
    // Dropped, and replaced by assigned_as_judged.
    db_rules.always(
      "ridden_as_judged",
      "trip",
      "(verdict = 'assigned') = exists (select 1 from assignment where trip_id = trip.id)",
    ),
    db_rules.always(
      "ridden_assignment_was_met",
      "assignment",
      """
        trip_id is null or exists (
          select 1 from trip where id = assignment.trip_id and alighted_at >= assignment.assigned_at
            and (covered_start is null
              or covered_start < assignment.end_position and assignment.start_position < covered_end))
        """,
    ),
    db_rules.on_update(
      "promise_is_final",
      "assignment",
      """
        new.volunteer_id = old.volunteer_id and new.survey_id = old.survey_id
          and new.start_position = old.start_position and new.end_position = old.end_position
          and new.assigned_at = old.assigned_at
        """,
    ),
    db_rules.on_delete("assignment_is_kept", "assignment", "false"),
    db.step(
      "admin_has_no_stored_token",
      """
        update account set token_hash = null where id = 1;
        alter table account add constraint admin_has_no_stored_token
          check (id <> 1 or token_hash is null)
        """,
    ),
    // These are null in a trip that rode no leg, or that an older build saved.
    db.step(
      "add_ridden_stretch",
      """
        alter table trip add ridden_start bigint, add ridden_end bigint,
          add constraint covers_what_it_rides
            check (covered_start <= ridden_start and ridden_end <= covered_end)
        """,
    ),
    db_rules.on_update(
      "ridden_stretch_is_final",
      "trip",
      """
        new.ridden_start is not distinct from old.ridden_start
          and new.ridden_end is not distinct from old.ridden_end
        """,
    ),
    // An assignment repays the trip that struck each leg off, and its spare one. An older build
    // would end an assignment at its first trip.
    db.step(
      "add_spare_ride",
      """
        alter table assignment add spare_trip_id bigint, add unique (volunteer_id, id),
          add unique (volunteer_id, spare_trip_id),
          add foreign key (volunteer_id, spare_trip_id, survey_id)
            references trip (volunteer_id, id, survey_id);
        create index assignment_by_spare_trip on assignment (spare_trip_id)
        """,
    ).block_rollback(),
    db.step(
      "create_struck_leg",
      """
        create table struck_leg (
          assignment_id bigint not null,
          leg bigint not null,
          volunteer_id bigint not null,
          trip_id bigint not null,
          primary key (assignment_id, leg),
          foreign key (volunteer_id, assignment_id) references assignment (volunteer_id, id),
          foreign key (volunteer_id, trip_id) references trip (volunteer_id, id));
        create index struck_leg_by_trip on struck_leg (trip_id)
        """,
    ),
    // Dropped, and replaced by met_assignment_is_used_in_its_version.
    db_rules.on_insert(
      "met_assignment_is_used",
      "trip",
      """
        not exists (
          select 1 from assignment
          where volunteer_id = new.volunteer_id and survey_id = new.survey_id
            and status = 'pending' and assigned_at <= new.alighted_at
            and exists (
              select 1 from generate_series(assignment.start_position, assignment.end_position - 1)
                as stretch (leg)
              where (new.ridden_start <= stretch.leg and stretch.leg < new.ridden_end
                  or stretch.leg = any (new.reported_legs)
                  or new.covered_start <= stretch.leg and stretch.leg < new.covered_end
                    and assignment.spare_trip_id is null and new.verdict <> 'assigned')
                and not exists (
                  select 1 from struck_leg where volunteer_id = new.volunteer_id
                    and assignment_id = assignment.id and leg = stretch.leg)))
        """,
    ),
    db_rules.always(
      "assigned_as_judged",
      "trip",
      """
        (verdict = 'assigned') = (exists (select 1 from struck_leg where trip_id = trip.id)
          or exists (select 1 from assignment where spare_trip_id = trip.id)
          or exists (select 1 from assignment where trip_id = trip.id))
        """,
    ),
    db_rules.drop("met_assignment_is_ridden"),
    db_rules.drop("ridden_as_judged"),
    db_rules.on_insert(
      "struck_leg_was_ridden",
      "struck_leg",
      """
        exists (
          select 1 from assignment
          where volunteer_id = new.volunteer_id and id = new.assignment_id
            and start_position <= new.leg and new.leg < end_position
            and (status = 'pending' or trip_id = new.trip_id)
            and exists (
              select 1 from trip
              where volunteer_id = new.volunteer_id and id = new.trip_id
                and ridden_start <= new.leg and new.leg < ridden_end
                and survey_id = assignment.survey_id and alighted_at >= assignment.assigned_at))
        """,
    ),
    db_rules.on_update("struck_leg_is_final", "struck_leg", "false"),
    db_rules.on_delete("struck_leg_is_kept", "struck_leg", "false"),
    db_rules.always(
      "spare_ride_was_met",
      "assignment",
      """
        spare_trip_id is null or exists (
          select 1 from trip
          where id = assignment.spare_trip_id and alighted_at >= assignment.assigned_at
            and covered_start < assignment.end_position and assignment.start_position < covered_end)
        """,
    ),
    db_rules.on_update(
      "ridden_when_no_leg_is_left",
      "assignment",
      """
        new.status <> 'ridden'
          or new.end_position - new.start_position
              = (select count(*) from struck_leg where assignment_id = new.id)
            and exists (
              select 1 from struck_leg where assignment_id = new.id and trip_id = new.trip_id)
        """,
    ),
    db.step("add_max_fare", "alter table payout add max_fare numeric(6, 2)"),
    db_rules.always(
      "no_fare_above_max",
      "payout",
      """
        max_fare is null or not exists (
          select 1 from repayment where payout_id = payout.id and amount > payout.max_fare)
        """,
    ),
    // An older build would read trips without these.
    db.step("add_spellings", "alter table route add spellings jsonb not null default '[]'")
      .block_rollback(),
    // A route's row is its latest version, and a correction moves the one before it here.
    db.step(
      "add_route_version",
      """
        alter table route add version bigint not null default 1;
        create table past_route (
          id bigint not null references route,
          name text not null,
          outbound text[] not null,
          inbound text[] not null,
          spellings jsonb not null,
          version bigint not null,
          primary key (id, version))
        """,
    ),
    // Legs are known by their numbers, so the stops of a version can never change.
    db_rules.on_update(
      "route_is_final_in_each_version",
      "route",
      """
        new.id = old.id and new.version = old.version + 1 and exists (
          select 1 from past_route
          where id = old.id and version = old.version and name = old.name
            and outbound = old.outbound and inbound = old.inbound and spellings = old.spellings)
        """,
    ),
    db_rules.drop("route_is_final"),
    db_rules.on_update("past_route_is_final", "past_route", "false"),
    db_rules.on_delete("past_route_is_kept", "past_route", "false"),
    db.step("add_trip_version", "alter table trip add route_version bigint not null default 1"),
    db.step(
      "add_assignment_version",
      "alter table assignment add route_version bigint not null default 1",
    ),
    db_rules.on_update("trip_version_is_final", "trip", "new.route_version = old.route_version"),
    db_rules.on_update(
      "assignment_version_is_final",
      "assignment",
      "new.route_version = old.route_version",
    ),
    // This is a plain trigger for the same reason as trip_is_in_its_band.
    db.step(
      "is_of_latest_version",
      """
        create function is_of_latest_version() returns trigger language plpgsql as $$
        begin
          if not exists (
            select 1 from survey join route on route.id = survey.route_id
            where survey.id = new.survey_id and route.version = new.route_version
          ) then
            raise sqlstate '23R01' using constraint = 'is_of_latest_version';
          end if;
          return new;
        end $$;
        create trigger is_of_latest_version before insert on trip
          for each row execute function is_of_latest_version();
        create trigger is_of_latest_version before insert on assignment
          for each row execute function is_of_latest_version()
        """,
    ),
    // Each version of a route has its own witnesses. Those of a trip's own version are still the
    // legs that it was credited with.
    db.step(
      "add_witness_version",
      """
        alter table witness add route_version bigint not null default 1,
          drop constraint witness_pkey,
          add constraint witness_pkey primary key (survey_id, route_version, leg, volunteer_id)
        """,
    ),
    db_rules.always(
      "witnessed_as_credited_in_its_version",
      "trip",
      """
        credited_legs = array(
          select leg from witness
          where trip_id = trip.id and route_version <= trip.route_version order by leg)
        """,
    ),
    db_rules.drop("witnessed_as_credited"),
    // A trip's stretches are for its rider's pending assignment, so they go by that one's version,
    // which may not be the version of its reported legs.
    db.step(
      "add_stretch_version",
      """
        alter table trip add stretch_version bigint not null default 1,
          drop constraint covers_what_it_reports,
          add constraint covers_what_it_reports check (stretch_version <> route_version
            or covered_start <= all (reported_legs) and covered_end > all (reported_legs));
        create function stretches_are_as_assigned() returns trigger language plpgsql as $$
        begin
          if new.stretch_version <> coalesce((
            select route_version from assignment
            where volunteer_id = new.volunteer_id and survey_id = new.survey_id and status = 'pending'
          ), new.route_version) then
            raise sqlstate '23R01' using constraint = 'stretches_are_as_assigned';
          end if;
          return new;
        end $$;
        create trigger stretches_are_as_assigned before insert on trip
          for each row execute function stretches_are_as_assigned()
        """,
    ),
    db_rules.on_update(
      "stretch_version_is_final",
      "trip",
      "new.stretch_version = old.stretch_version",
    ),
    // A reported leg of another version isn't one of the assignment's. Here and in
    // struck_leg_was_ridden, each table is tied to `new.volunteer_id`. Without that, all riders'
    // trips would take turns to commit.
    db_rules.on_insert(
      "met_assignment_is_used_in_its_version",
      "trip",
      """
        not exists (
          select 1 from assignment
          where volunteer_id = new.volunteer_id and survey_id = new.survey_id
            and status = 'pending' and assigned_at <= new.alighted_at
            and exists (
              select 1 from generate_series(assignment.start_position, assignment.end_position - 1)
                as stretch (leg)
              where (new.ridden_start <= stretch.leg and stretch.leg < new.ridden_end
                  or stretch.leg = any (new.reported_legs)
                    and assignment.route_version = new.route_version
                  or new.covered_start <= stretch.leg and stretch.leg < new.covered_end
                    and assignment.spare_trip_id is null and new.verdict <> 'assigned')
                and not exists (
                  select 1 from struck_leg where volunteer_id = new.volunteer_id
                    and assignment_id = assignment.id and leg = stretch.leg)))
        """,
    ),
    db_rules.drop("met_assignment_is_used"),
    db_rules.on_update(
      "only_a_fare_is_corrected_or_made_due",
      "trip",
      """
        new.id = old.id and new.volunteer_id = old.volunteer_id and new.survey_id = old.survey_id
          and new.boarded_at = old.boarded_at and new.alighted_at = old.alighted_at
          and new.stops = old.stops and new.reported_legs = old.reported_legs
          and new.credited_legs = old.credited_legs and new.submitted_at = old.submitted_at
          and (new.verdict = old.verdict
            or old.verdict = 'not_needed' and new.verdict = 'needed_later')
        """,
    ),
    db_rules.drop("only_a_fare_is_corrected"),
    db_rules.always(
      "needed_later_as_witnessed",
      "trip",
      """
        verdict not in ('not_needed', 'needed_later') or (verdict = 'needed_later') = exists (
          select 1 from witness where trip_id = trip.id and route_version > trip.route_version)
        """,
    ),
    // A late trip is an assignment's ride, in the band that ended up to 30 minutes before it began.
    // An older build would take it as a witness when it corrected the route.
    db.step(
      "add_late_trip",
      """
        alter table trip add is_late boolean not null default false,
          add constraint late_trip_is_assigned check (not is_late or verdict = 'assigned');
        create function band_at(moment timestamptz) returns text language sql immutable as $$
          select case
            when extract(hour from moment at time zone 'UTC') between 5 and 9 then 'morning'
            when extract(hour from moment at time zone 'UTC') between 10 and 14 then 'midday'
            when extract(hour from moment at time zone 'UTC') between 15 and 19 then 'evening'
            else 'night' end
        $$;
        create or replace function trip_is_in_its_band() returns trigger language plpgsql as $$
        begin
          if not exists (
            select 1 from survey where id = new.survey_id and case
              when new.is_late then band <> band_at(new.boarded_at)
                and band = band_at(new.boarded_at - interval '30 minutes')
              else band = band_at(new.boarded_at) end
          ) then
            raise sqlstate '23R01' using constraint = 'trip_is_in_its_band';
          end if;
          return new;
        end $$
        """,
    ).block_rollback(),
    db_rules.on_update("lateness_is_final", "trip", "new.is_late = old.is_late"),
    db_rules.always(
      "late_trip_is_no_witness",
      "trip",
      "not is_late or not exists (select 1 from witness where trip_id = trip.id)",
    ),
    // All that's left of a trip that its rider took back, so that it counts toward their day's
    // limit.
    db.step(
      "create_withdrawn_trip",
      """
        create table withdrawn_trip (
          id bigint primary key,
          volunteer_id bigint not null references account,
          submitted_at timestamptz not null);
        create index withdrawn_trip_by_submission on withdrawn_trip (volunteer_id, submitted_at)
        """,
    ),
    db_rules.on_delete("witness_is_kept", "witness", "false"),
    db_rules.on_delete(
      "trip_is_kept_unless_withdrawn",
      "trip",
      """
        exists (
          select 1 from withdrawn_trip
          where volunteer_id = old.volunteer_id and id = old.id and submitted_at = old.submitted_at)
        """,
    ),
    db_rules.drop("trip_is_kept"),
  ]
}
