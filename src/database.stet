// The database: first what holds today, and then the steps that built it. When you add a step,
// bring this summary up to date. The rules' numbers are those in NOTES.md.
//
// ## Tables
// Each has an `id`, and a column that's marked ? may be null.
//
//   account   name, role, token_hash?
//   section   name, faith?, use_order? (1 to 1,000)
//   grave     section_id, label, depth and ashes_spaces (each 0 to 100),
//             coffins_buried, ashes_buried,
//             unusable_reason?, from which is_unusable is generated,
//             reserved_by?, from which is_reserved is generated,
//             reserved_for? (coffin or ashes), reserved_on?
//   burial    grave_id, name, burial_type (coffin or ashes), buried_on
//
// `section_id` and `grave_id` are indexed foreign keys. The other tables are the server library's.
//
// ## Guards on names and tokens
//   section_name                No two sections have the same name_key(name) (rule 12).
//   grave_label                 No two graves in a section have the same name_key(label).
//   account_token_hash_key      No two accounts have the same token.
//   admin_token_is_not_stored   Account 1 has no stored token (rule 10).
//
// The function name_key compares names as README.md says, and has to agree with fields.name_key. It
// deals with hidden characters, spaces and apostrophes, and calls letters_key for case and accents.
//
// ## Guards on a grave's room (rule 5)
//   has_space                   It has at least one space.
//   coffins_fit, ashes_fit      Its counts fit in its spaces.
//   grave_counts_its_burials    At the commit, those counts match its rows in `burial`.
//
// ## Guards on reservations (rule 5)
//   whole_reservation                        The three columns are all set, or all null.
//   reservation_fits                         The grave has a space of the reserved type.
//   reservation_is_not_overwritten           A reservation is released, and never edited.
//   reserved_grave_is_not_deleted            A grave that's reserved isn't deleted.
//   used_grave_is_not_replaced               A grave that has a burial isn't deleted.
//   used_grave_is_not_reserved_or_released   Nor is it reserved, released or given another id.
//   only_a_free_grave_is_reserved            Reserving needs a usable grave, with counts of 0.
//   used_grave_keeps_its_reservation         Releasing needs counts of 0.
//
// The last three overlap. The first of them looks at the rows in `burial`, and is the one that
// keeps rule 5. The other two are older, and go by counts that a transaction can set to 0 and back.
// They still run, and only_a_free_grave_is_reserved alone refuses an unusable grave.
import server/db
import server/db_rules
import server/idempotency_sql
import ./access

pub type Migrations {}

// At startup the server runs any of these that it hasn't run before. To change a table, add a step
// at the end, and never edit one that has run.
pub Migrations is db.Schema {
  plain = access.functions
  steps = [
    // Another app has another id, so neither starts on the other's database.
    db.app_id("5811643ff6a1b447"),
    idempotency_sql.create_table,
    db.step(
      "create_account",
      """
        create table account (
          id bigserial primary key,
          name text not null,
          role text not null,
          token_hash bytea unique);
        insert into account (name, role) values ('admin', 'admin')
        """,
    ),
    db.step(
      "create_section",
      """
        create table section (id bigserial primary key, name text not null, faith text);
        create unique index section_name on section (lower(name))
        """,
    ),
    db.step(
      "create_grave",
      """
        create table grave (
          id bigserial primary key,
          section_id bigint not null references section,
          label text not null,
          depth int not null check (depth between 0 and 100),
          ashes_spaces int not null check (ashes_spaces between 0 and 100),
          coffins_buried int not null default 0,
          ashes_buried int not null default 0,
          unusable_reason text,
          reserved_by text,
          reserved_for text check (reserved_for in ('coffin', 'ashes')),
          reserved_on date,
          is_unusable boolean not null generated always as (unusable_reason is not null) stored,
          is_reserved boolean not null generated always as (reserved_by is not null) stored,
          constraint has_space check (depth + ashes_spaces > 0),
          constraint coffins_fit check (coffins_buried between 0 and depth),
          constraint ashes_fit check (ashes_buried between 0 and ashes_spaces),
          constraint whole_reservation
            check (num_nulls(reserved_by, reserved_for, reserved_on) in (0, 3)));
        create unique index grave_label on grave (section_id, lower(label));
        create index grave_by_section on grave (section_id, id)
        """,
    ),
    db.step(
      "create_burial",
      """
        create table burial (
          id bigserial primary key,
          grave_id bigint not null references grave,
          name text not null,
          burial_type text not null check (burial_type in ('coffin', 'ashes')),
          buried_on date not null);
        create index burial_by_grave on burial (grave_id, buried_on, id)
        """,
    ),
    db_rules.always(
      "grave_counts_its_burials",
      "grave",
      """
        coffins_buried =
          (select count(*) from burial where grave_id = grave.id and burial_type = 'coffin')
        and ashes_buried =
          (select count(*) from burial where grave_id = grave.id and burial_type = 'ashes')
        """,
    ),

    // The routes have always kept these rules, so an older build can run beside them.
    db.step(
      "add_reservation_fits",
      """
        alter table grave add constraint reservation_fits
          check (case reserved_for when 'coffin' then depth > 0 when 'ashes' then ashes_spaces > 0 end)
          not valid
        """,
    ).ignorable(),
    db.step("validate_reservation_fits", "alter table grave validate constraint reservation_fits")
      .ignorable(),
    db_rules.on_update(
      "reservation_is_not_overwritten",
      "grave",
      """
        not old.is_reserved or not new.is_reserved
        or (new.reserved_by = old.reserved_by and new.reserved_for = old.reserved_for
          and new.reserved_on = old.reserved_on)
        """,
    ).ignorable(),
    db_rules.on_update(
      "only_a_free_grave_is_reserved",
      "grave",
      """
        old.is_reserved or not new.is_reserved
        or (old.coffins_buried + old.ashes_buried = 0 and not old.is_unusable)
        """,
    ).ignorable(),
    db_rules.on_delete("reserved_grave_is_not_deleted", "grave", "not old.is_reserved").ignorable(),

    // This is today's letters_key, since extend_name_key renames it. It folds case and how accents
    // are typed, as unicode.name_key does. Postgres's own `lower` depends on the database's locale.
    // Going down and then up brings ß and SS together, and σ and ς. The Turkish ı is set aside, or
    // it would become i's capital.
    db.step(
      "create_name_key",
      """
        create function name_key(name text) returns text immutable strict parallel safe
        return normalize(
          upper(replace(lower(normalize(name, nfd) collate "und-x-icu"), 'ı', chr(65535))), nfc)
        """,
    ).ignorable(),

    // Only staff can say whether two rows are one section or one grave, so both are kept, and the
    // later one is marked. Its name still has to fit in 200 characters. Both of these indexes
    // are rebuilt after extend_name_key.
    db.step(
      "compare_section_names_by_key",
      """
        drop index section_name;
        update section set name = left(name, 165) || ' (duplicate ' || id || ')'
        where id in (select unnest((array_agg(id order by id))[2:]) from section group by name_key(name));
        create unique index section_name on section (name_key(name))
        """,
    ).ignorable(),
    db.step(
      "compare_grave_labels_by_key",
      """
        set constraints all immediate;
        drop index grave_label;
        update grave set label = left(label, 165) || ' (duplicate ' || id || ')'
        where id in (
          select unnest((array_agg(id order by id))[2:]) from grave group by section_id, name_key(label));
        create unique index grave_label on grave (section_id, name_key(label))
        """,
    ).ignorable(),
    db_rules.on_update(
      "used_grave_keeps_its_reservation",
      "grave",
      "not old.is_reserved or new.is_reserved or new.coffins_buried + new.ashes_buried = 0",
    ),

    // Only ADMIN_TOKEN signs in as account 1.
    db.step(
      "forbid_stored_admin_token",
      """
        update account set token_hash = null where id = 1;
        alter table account add constraint admin_token_is_not_stored
          check (id <> 1 or token_hash is null)
        """,
    ),

    // An older build has no plan, and leaves this column as it is.
    db.step(
      "add_section_use_order",
      "alter table section add column use_order int check (use_order between 1 and 1000)",
    ).ignorable(),

    // This is today's name_key. The indexes keep the first function until the next two steps.
    db.step(
      "extend_name_key",
      """
        alter function name_key rename to letters_key;
        create function name_key(name text) returns text immutable strict parallel safe
        return translate(
          letters_key(btrim(regexp_replace(
            regexp_replace(name, '[\\u00ad\\u200b-\\u200f\\u2060\\ufeff]', '', 'g'),
            '[\\t-\\r \\u0085\\u00a0\\u1680\\u2000-\\u200a\\u2028\\u2029\\u202f\\u205f\\u3000]+', ' ', 'g'))),
          '\u{2018}\u{2019}\u{2bc}', repeat(chr(39), 3))
        """,
    ).ignorable(),

    // The later of two rows is marked, as above. If its marked name is taken too, it's marked
    // again. Each round keeps less of a long name, which would otherwise come out the same.
    db.step(
      "compare_section_names_by_extended_key",
      """
        drop index section_name;
        do $$
        declare
          kept int := 165;
          later bigint[] := array(
            select unnest((array_agg(id order by id))[2:]) from section group by name_key(name));
        begin
          while cardinality(later) > 0 loop
            update section set name = left(name, kept) || ' (duplicate ' || id || ')'
            where id = any(later);
            later := array(
              select unnest(later) intersect
              select unnest(array_agg(id)) from section group by name_key(name) having count(*) > 1);
            kept := kept - 1;
          end loop;
        end $$;
        create unique index section_name on section (name_key(name))
        """,
    ).ignorable(),
    db.step(
      "compare_grave_labels_by_extended_key",
      """
        set constraints all immediate;
        drop index grave_label;
        do $$
        declare
          kept int := 165;
          later bigint[] := array(
            select unnest((array_agg(id order by id))[2:]) from grave
            group by section_id, name_key(label));
        begin
          while cardinality(later) > 0 loop
            update grave set label = left(label, kept) || ' (duplicate ' || id || ')'
            where id = any(later);
            later := array(
              select unnest(later) intersect
              select unnest(array_agg(id)) from grave
              group by section_id, name_key(label) having count(*) > 1);
            kept := kept - 1;
          end loop;
        end $$;
        create unique index grave_label on grave (section_id, name_key(label))
        """,
    ).ignorable(),

    // The rules above go by a grave's counts, which need only be true at the commit. This looks at
    // its burials, just after the statement. A step from db_rules would look at the commit, and so
    // refuse an import that reserves a free grave and then buries someone in it. The row can't be
    // deleted or renumbered either, or one with another reservation could take its place.
    db.step(
      "used_grave_is_not_reserved_or_released",
      """
        create function refuse_if_grave_is_used() returns trigger language plpgsql as $$
        declare
          is_used boolean;
        begin
          execute format('select exists (select from %I.burial where grave_id = $1)', tg_table_schema)
            into is_used using old.id;
          if is_used then
            raise 'grave % has a burial, so it can''t be reserved, released or replaced', old.id;
          end if;
          return null;
        end $$;
        create trigger used_grave_is_not_reserved_or_released after update on grave for each row
          when (old.is_reserved <> new.is_reserved or old.id <> new.id)
          execute function refuse_if_grave_is_used();
        create trigger used_grave_is_not_replaced after delete on grave for each row
          execute function refuse_if_grave_is_used()
        """,
    ).ignorable(),
  ]
}
