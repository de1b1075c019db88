// The tables. Every statement in the program is checked against them when it's tested.
import server/db
import server/db_rules
import server/idempotency_sql

pub type Migrations {}

// At startup the server runs any of these that it hasn't run before. To change a table, add a step
// at the end, and never edit one that has run.
pub Migrations is db.Schema {
  steps = [
    // Another app has another id, so neither starts on the other's database. Only change it if you
    // copy this project to begin a new app.
    db.app_id("7da97c05f39ea708"),
    idempotency_sql.create_table,
    db.step(
      "create_landing",
      "create table landing (id bigserial primary key, name text not null unique)",
    ),
    db.step(
      "create_household_and_person",
      """
        create table household (
          id bigserial primary key,
          name text not null,
          home_id bigint not null references landing);
        create table person (
          id bigserial primary key,
          name text not null,
          role text not null,
          household_id bigint references household,
          token_hash bytea unique,
          unique (household_id, id),
          constraint resident_has_household check (role <> 'resident' or household_id is not null));
        insert into person (name, role) values ('Postmaster', 'postmaster')
        """,
    ),
    db.step(
      "create_mail_order",
      """
        create table mail_order (
          id bigserial primary key,
          household_id bigint not null references household,
          person_id bigint,
          kind text not null,
          landing_id bigint not null references landing,
          to_landing_id bigint references landing,
          starts_on date not null,
          ends_on date,
          season text,
          filed_by bigint not null references person,
          foreign key (household_id, person_id) references person (household_id, id),
          constraint forward_has_target check ((kind = 'forward') = (to_landing_id is not null)),
          constraint ends_after_start check (ends_on >= starts_on));
        create index order_by_household on mail_order (household_id, id)
        """,
    ),
    db.step(
      "create_route_and_stop",
      """
        create table route (id bigserial primary key, name text not null);
        create table stop (
          route_id bigint not null references route,
          position integer not null,
          landing_id bigint not null references landing,
          days_out integer not null,
          season text,
          primary key (route_id, position))
        """,
    ),
    db.step(
      "create_sailing",
      """
        create table sailing (
          id bigserial primary key,
          route_id bigint not null references route,
          departs_on date not null,
          departed_on date);
        create index open_sailing on sailing (departs_on, id) where departed_on is null
        """,
    ),
    db.step(
      "create_item",
      """
        create table item (
          id bigserial primary key,
          description text not null,
          household_id bigint not null references household,
          person_id bigint,
          sailing_id bigint references sailing,
          landing_id bigint references landing,
          arrives_on date,
          foreign key (household_id, person_id) references person (household_id, id),
          constraint waiting_or_sent check (num_nulls(sailing_id, landing_id, arrives_on) in (0, 3)));
        create index item_by_sailing on item (sailing_id, id)
        """,
    ),
    db_rules.on_update(
      "item_is_on_one_boat",
      "item",
      "old.sailing_id is null or new.sailing_id is null",
    ),

    // A departure is never early, and is never changed or undone.
    db.step(
      "sailing_never_leaves_early",
      "alter table sailing add constraint never_leaves_early check (departed_on >= departs_on)",
    ),
    db_rules.on_update("departure_is_final", "sailing", "old.departed_on is null"),
    db_rules.on_delete("departure_is_kept", "sailing", "old.departed_on is null"),

    // An item that has gone is on a boat that has left, and stays on record until it comes back.
    db_rules.always(
      "only_a_departed_boat_has_cargo",
      "sailing",
      "departed_on is not null or not exists (select from item where item.sailing_id = sailing.id)",
    ),
    db_rules.on_insert("item_begins_ashore", "item", "new.sailing_id is null"),
    db_rules.on_delete("sent_item_is_kept", "item", "old.sailing_id is null"),

    // A boat has to be open when an item goes aboard, and to have left by the commit. So an item
    // only goes in the transaction that records its boat's departure. This half is a plain trigger,
    // since db_rules only sees a sailing as it is at the commit.
    db.step(
      "no_boarding_after_departure",
      """
        create function refuse_late_boarding() returns trigger language plpgsql as $$
        begin
          if exists (
            select from changed join sailing on sailing.id = changed.sailing_id
            where sailing.departed_on is not null)
          then
            raise 'an item was put on a boat that had already left';
          end if;
          return null;
        end $$;
        create trigger no_boarding_after_departure after update on item
          referencing new table as changed
          for each statement execute function refuse_late_boarding()
        """,
    ),

    // Only its owner, a member of its household or the postmaster files an order. Nobody edits one,
    // so a family's order can't be made from a personal one.
    db_rules.on_insert(
      "order_is_filed_by_its_owner",
      "mail_order",
      """
        exists (
          select from person
          where person.id = new.filed_by and (
            person.role = 'postmaster'
            or person.id = new.person_id
            or (new.person_id is null and person.household_id = new.household_id)))
        """,
    ),
    db_rules.on_update("order_is_never_edited", "mail_order", "false"),
    db.step(
      "sailing_may_be_doubtful",
      "alter table sailing add column is_doubtful boolean not null default false",
    ),
  ]
}
