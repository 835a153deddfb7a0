// The tables, and the rules that the database keeps for them. The migrations below are in the order
// that they landed, so this lists what's in force today, by the names to search for.
//
// Decisions. These two together say in SQL what `acceptance.decide` does:
// - `decision_follows_from_runs`: a sample's status, count and value follow from its runs. Where
//   only a majority is lacking, it allows `accepted` too, so that an old acceptance can stay.
// - `accepted_on_a_majority`: an acceptance that's new, or whose runs change, has a majority.
//
// Samples:
// - `sample_is_kept`: none is deleted. Their codes are unique, by `create_sample`.
// - `sample_is_only_decided_or_corrected`, `least_slope_is_final`: its reaction, criteria and least
//   slope never change, and its date changes only with its decision.
//
// Runs and readings:
// - `run_is_kept`, `run_is_only_excluded`: a run's one change is its exclusion.
// - `reading_is_kept`, `reading_is_final`: a reading is never deleted or changed.
// - `reading_comes_with_its_run`, `run_is_saved_once`: nor is one added to a saved run.
//
// Releases:
// - `release_is_kept`, `release_is_only_withdrawn`: a release's one change is its withdrawal.
// - `one_release_stands`, `standing_release_is_current`: at most one of a sample's stands. That
//   matches the sample's value and runs, and its supervisor uploaded none that it lists as
//   agreeing.
// - `add_release_event`, `count_corrections`: each release and withdrawal gets a row for the sheet.
// - `release_event_is_kept`, `release_event_is_final`: that row is never deleted or changed.
//
// Corrections:
// - `correction_is_kept`, `correction_is_final`: a correction is never deleted or changed.
// - `correction_is_a_change`, `correction_is_applied`, `correction_is_recorded`: a code or an
//   analyte changes exactly with a correction, which begins where the last one ended.
// - `correction_waits_for_withdrawal`: none is made while a release stands.
//
// Accounts and keys:
// - `admin_has_no_stored_token`: the first account signs in with ADMIN_TOKEN alone.
// - `keep_idempotency_keys`: an idempotency key never ends.
import server/db
import server/db_group
import server/db_rules
import server/idempotency_sql
import server/tables
import ./dropped_rules

pub type Migrations {}

// At startup the server runs any of these that it hasn't run before. To change a table, add a step
// at the end, and never edit one that has run. To change a rule, add its replacement, drop the old
// one, move that one's step to dropped_rules.stet, and bring the list above up to date.
pub Migrations is db.Schema {
  steps = [
    // Another app has another id, so neither starts on the other's database. Only change it if you
    // copy this project to begin a new app.
    db.app_id("4bf4a19e69232dc0"),
    idempotency_sql.create_table,
    db.step(
      "create_account",
      """
        create table account (
          id bigserial primary key,
          name text not null,
          role text not null,
          token_hash bytea unique);
        insert into account (name, role) values ('admin', 'supervisor')
        """,
    ),
    db.step(
      "create_sample",
      """
        create table sample (
          id bigserial primary key,
          code text not null unique,
          analyte text not null,
          analyte_moles int not null,
          titrant_moles int not null,
          required_replicates int not null,
          spread_limit_percent numeric not null)
        """,
    ),
    db_group.create_table,
    db.step(
      "add_decision",
      """
        alter table sample
          add status text not null default 'too_few_replicates',
          add agreeing_replicates int not null default 0,
          add reported_mol_per_l numeric,
          add decided_at timestamptz not null default now()
        """,
    ),
    db.step(
      "create_run",
      """
        create table run (
          sample_id bigint not null references sample,
          number bigint not null,
          titrant_mol_per_l numeric not null,
          aliquot_ml numeric not null,
          endpoint_ml numeric,
          mol_per_l numeric,
          uploaded_by bigint not null references account,
          uploaded_at timestamptz not null,
          exclusion_reason text,
          excluded_by bigint references account,
          excluded_at timestamptz,
          primary key (sample_id, number),
          check (num_nulls(exclusion_reason, excluded_by, excluded_at) in (0, 3)));
        create table reading (
          sample_id bigint not null,
          run_number bigint not null,
          volume_ml numeric not null,
          potential_mv numeric not null,
          primary key (sample_id, run_number, volume_ml),
          foreign key (sample_id, run_number) references run)
        """,
    ),
    db.step(
      "index_decisions",
      "create index sample_by_decision on sample (status, decided_at, id)",
    ),

    // These also hold against a statement that doesn't go through workup.stet.
    db_rules.on_update("reading_is_final", "reading", "false"),
    db_rules.on_delete("reading_is_kept", "reading", "false"),
    db_rules.on_delete("run_is_kept", "run", "false"),
    db_rules.on_update(
      "run_is_only_excluded",
      "run",
      """
        old.exclusion_reason is null
          and (new.sample_id, new.number, new.titrant_mol_per_l, new.aliquot_ml, new.endpoint_ml,
            new.mol_per_l, new.uploaded_by, new.uploaded_at)
          is not distinct from (old.sample_id, old.number, old.titrant_mol_per_l, old.aliquot_ml,
            old.endpoint_ml, old.mol_per_l, old.uploaded_by, old.uploaded_at)
        """,
    ),
    db_rules.on_delete("sample_is_kept", "sample", "false"),
    dropped_rules.sample_is_only_decided,
    dropped_rules.decision_is_current,

    // A run's readings are saved by the transaction that adds it, and by no later one. Runs from
    // before this step have a null.
    db.step(
      "add_saved_in",
      """
        alter table run add saved_in xid8;
        alter table run alter saved_in set default pg_current_xact_id()
        """,
    ),
    db_rules.on_update(
      "run_is_saved_once",
      "run",
      "new.saved_in is not distinct from old.saved_in",
    ),

    // db_rules can't ask which transaction this is.
    db.step(
      "reading_comes_with_its_run",
      """
        create function reading_comes_with_its_run() returns trigger language plpgsql as $$
        begin
          if exists (
            select from (select distinct sample_id, run_number from added) reading
              join run on run.sample_id = reading.sample_id and run.number = reading.run_number
            where run.saved_in is distinct from pg_current_xact_id()
          ) then
            raise check_violation using constraint = 'reading_comes_with_its_run';
          end if;
          return null;
        end $$;
        create trigger reading_comes_with_its_run after insert on reading
          referencing new table as added
          for each statement execute function reading_comes_with_its_run()
        """,
    ),

    // The admin signs in with ADMIN_TOKEN alone, so that changing it shuts out everyone who had it.
    db.step(
      "admin_has_no_stored_token",
      """
        update account set token_hash = null where id = 1;
        alter table account
          add constraint admin_has_no_stored_token check (id <> 1 or token_hash is null)
        """,
    ),
    db.step(
      "add_least_slope",
      "alter table sample add least_slope_mv_per_ml numeric not null default 0",
    ),
    db_rules.on_update(
      "least_slope_is_final",
      "sample",
      "new.least_slope_mv_per_ml = old.least_slope_mv_per_ml",
    ),
    db.step(
      "create_release",
      """
        create table release (
          sample_id bigint not null references sample,
          number bigint not null,
          reported_mol_per_l numeric not null,
          agreeing_runs jsonb not null,
          left_out_runs jsonb not null,
          excluded_runs jsonb not null,
          note text,
          released_by bigint not null references account,
          released_at timestamptz not null,
          withdrawal_reason text,
          withdrawn_by bigint references account,
          withdrawn_at timestamptz,
          primary key (sample_id, number),
          check (num_nulls(withdrawal_reason, withdrawn_by, withdrawn_at) in (0, 3)));
        create unique index one_release_stands on release (sample_id) where withdrawn_at is null
        """,
    ),

    // Each release and each withdrawal adds a row for its day's sheet. The ids give their order,
    // which times can't, since those may tie or come from different clocks.
    db.step(
      "create_release_event",
      """
        create table release_event (
          id bigserial primary key,
          sample_id bigint not null,
          release_number bigint not null,
          event text not null,
          account_id bigint not null references account,
          account_name text not null,
          at timestamptz not null,
          remark text,
          unique (sample_id, release_number, event),
          foreign key (sample_id, release_number) references release);
        create index release_event_by_time on release_event (at);
        create function add_release_event() returns trigger language plpgsql as $$
        begin
          if tg_op = 'INSERT' then
            insert into release_event values (default, new.sample_id, new.number, 'released',
              new.released_by, (select name from account where id = new.released_by),
              new.released_at, new.note);
          end if;
          if new.withdrawn_at is not null then
            insert into release_event values (default, new.sample_id, new.number, 'withdrawn',
              new.withdrawn_by, (select name from account where id = new.withdrawn_by),
              new.withdrawn_at, new.withdrawal_reason)
            on conflict do nothing;
          end if;
          return null;
        end $$;
        create trigger add_release_event after insert or update on release
          for each row execute function add_release_event()
        """,
    ),
    db_rules.on_delete("release_is_kept", "release", "false"),
    db_rules.on_update(
      "release_is_only_withdrawn",
      "release",
      """
        old.withdrawn_at is null
          and (new.sample_id, new.number, new.reported_mol_per_l, new.agreeing_runs,
            new.left_out_runs, new.excluded_runs, new.note, new.released_by, new.released_at)
          is not distinct from (old.sample_id, old.number, old.reported_mol_per_l, old.agreeing_runs,
            old.left_out_runs, old.excluded_runs, old.note, old.released_by, old.released_at)
        """,
    ),
    db_rules.on_update("release_event_is_final", "release_event", "false"),
    db_rules.on_delete("release_event_is_kept", "release_event", "false"),

    // A standing release lists each of its sample's runs, so none can be added or excluded. That
    // also stops a copy from before releases.
    db_rules.always(
      "standing_release_is_current",
      "release",
      """
        release.withdrawn_at is not null or (
          exists (
            select from sample
            where sample.id = release.sample_id
              and sample.reported_mol_per_l = release.reported_mol_per_l
              and sample.agreeing_replicates = jsonb_array_length(release.agreeing_runs))
          and exists (
            select from (
              select
                jsonb_agg(run.number order by run.number) filter (where run.exclusion_reason is null
                  and release.agreeing_runs @> to_jsonb(run.number)
                  and run.uploaded_by <> release.released_by) as agreeing,
                jsonb_agg(run.number order by run.number) filter (where run.exclusion_reason is null
                  and not release.agreeing_runs @> to_jsonb(run.number)) as left_out,
                jsonb_agg(run.number order by run.number)
                  filter (where run.exclusion_reason is not null) as excluded
              from run
              where run.sample_id = release.sample_id
            ) listed
            where release.agreeing_runs = listed.agreeing
              and release.left_out_runs = coalesce(listed.left_out, '[]')
              and release.excluded_runs = coalesce(listed.excluded, '[]')))
        """,
    ),
    db.step(
      "create_correction",
      """
        create table correction (
          sample_id bigint not null references sample,
          number bigint not null,
          old_code text not null,
          old_analyte text not null,
          code text not null,
          analyte text not null,
          reason text not null,
          corrected_by bigint not null references account,
          corrected_at timestamptz not null,
          primary key (sample_id, number),
          constraint correction_is_a_change check ((code, analyte) <> (old_code, old_analyte)))
        """,
    ),
    db_rules.on_update("correction_is_final", "correction", "false"),
    db_rules.on_delete("correction_is_kept", "correction", "false"),

    // A correction begins where the last one ended, and its sample takes it. A sample takes only
    // its latest, so that an earlier one can't be used again. db_rules would have these slow every
    // registration and decision.
    db.step(
      "correction_matches_its_sample",
      """
        create function correction_is_applied() returns trigger language plpgsql as $$
        begin
          if not exists (
            select from sample
            where id = new.sample_id and (code, analyte) = (new.code, new.analyte)
              and (new.number = 1 or exists (
                select from correction earlier
                where earlier.sample_id = new.sample_id and earlier.number = new.number - 1
                  and (earlier.code, earlier.analyte) = (new.old_code, new.old_analyte)))
          ) then
            raise check_violation using constraint = 'correction_is_applied';
          end if;
          return null;
        end $$;
        create constraint trigger correction_is_applied after insert on correction
          deferrable initially deferred for each row execute function correction_is_applied();
        create function correction_is_recorded() returns trigger language plpgsql as $$
        begin
          if not exists (
            select from correction
            where sample_id = new.id
              and number = (select max(number) from correction where sample_id = new.id)
              and (old_code, old_analyte, code, analyte)
                = (old.code, old.analyte, new.code, new.analyte)
          ) then
            raise check_violation using constraint = 'correction_is_recorded';
          end if;
          return null;
        end $$;
        create constraint trigger correction_is_recorded after update on sample
          deferrable initially deferred for each row
          when ((new.code, new.analyte) <> (old.code, old.analyte))
          execute function correction_is_recorded()
        """,
    ),

    // This leaves the code and the analyte to the step above.
    db_rules.on_update(
      "sample_is_only_decided_or_corrected",
      "sample",
      """
        (new.id, new.analyte_moles, new.titrant_moles, new.required_replicates,
            new.spread_limit_percent)
          = (old.id, old.analyte_moles, old.titrant_moles, old.required_replicates,
            old.spread_limit_percent)
          and (new.decided_at = old.decided_at
            or (new.status, new.agreeing_replicates, new.reported_mol_per_l)
              is distinct from (old.status, old.agreeing_replicates, old.reported_mol_per_l))
        """,
    ),
    db_rules.drop("sample_is_only_decided"),

    // How many corrections the sample had when it was released, from which the sheet finds its code
    // and analyte then. An older build would put today's in past rows, so it must not start.
    db.step(
      "add_corrections_before",
      """
        alter table release_event add corrections_before bigint not null default 0;
        create function count_corrections() returns trigger language plpgsql as $$
        begin
          new.corrections_before := coalesce(
            (select corrections_before from release_event
              where sample_id = new.sample_id and release_number = new.release_number
                and event = 'released'),
            (select count(*) from correction where sample_id = new.sample_id));
          return new;
        end $$;
        create trigger count_corrections before insert on release_event
          for each row execute function count_corrections()
        """,
    ).block_rollback(),

    // A majority is asked for only when a sample's runs change or it becomes accepted, so that an
    // earlier decision without one can stay.
    db.step(
      "accepted_on_a_majority",
      """
        create function accepted_on_a_majority() returns trigger language plpgsql as $$
        declare changed bigint;
        begin
          if tg_table_name = 'run' then changed := new.sample_id; else changed := new.id; end if;
          if exists (
            select from sample
            where id = changed and status = 'accepted'
              and 2 * agreeing_replicates <= (
                select count(mol_per_l) from run
                where sample_id = changed and exclusion_reason is null)
          ) then
            raise check_violation using constraint = 'accepted_on_a_majority';
          end if;
          return null;
        end $$;
        create constraint trigger accepted_on_a_majority after update on sample
          deferrable initially deferred for each row
          when (new.status = 'accepted' and old.status <> 'accepted')
          execute function accepted_on_a_majority();
        create constraint trigger accepted_on_a_majority after insert or update on run
          deferrable initially deferred for each row execute function accepted_on_a_majority()
        """,
    ),

    // With the step above, this says in SQL what `acceptance.decide` does, so they have to change
    // together. It only multiplies, since Postgres would round a quotient.
    db_rules.always(
      "decision_follows_from_runs",
      "sample",
      """
        exists (
          select from (
            select count(*) as included,
              count(*) filter (where replicate.is_near) as agreeing,
              sum(replicate.value) filter (where replicate.is_near) as total,
              min(replicate.value) filter (where replicate.is_near) as lowest,
              max(replicate.value) filter (where replicate.is_near) as highest
            from (
              select run.mol_per_l as value,
                100 * abs(run.mol_per_l * count(*) over () - sum(run.mol_per_l) over ())
                  <= sample.spread_limit_percent * sum(run.mol_per_l) over () as is_near
              from run
              where run.sample_id = sample.id
                and run.exclusion_reason is null and run.mol_per_l is not null
            ) replicate
          ) pool
          where sample.agreeing_replicates = pool.agreeing
            and case
              when pool.included < sample.required_replicates
                then sample.status = 'too_few_replicates'
              when pool.agreeing >= sample.required_replicates
                and 100 * greatest(pool.highest * pool.agreeing - pool.total,
                    pool.total - pool.lowest * pool.agreeing)
                  <= sample.spread_limit_percent * pool.total
                then sample.status = 'accepted'
                  or (sample.status = 'disagreeing' and 2 * pool.agreeing <= pool.included)
              else sample.status = 'disagreeing' end
            and sample.reported_mol_per_l is not distinct from case when sample.status = 'accepted'
              then div(2e9 * pool.total + pool.agreeing, 2 * pool.agreeing) * 1e-9 end)
        """,
    ),
    db_rules.drop("decision_is_current"),
    db_rules.on_insert(
      "correction_waits_for_withdrawal",
      "correction",
      "not exists (select from release where sample_id = new.sample_id and withdrawn_at is null)",
    ),

    // `router.change` ends an idempotency key after a day, and has no setting for that. So this
    // moves each key's end, in the library's table, to the end of the year 9999.
    db.step(
      "keep_idempotency_keys",
      """
        create function keep_idempotency_key() returns trigger language plpgsql as $$
        begin
          new.until_ms := 253402300799999;
          return new;
        end $$;
        create trigger keep_idempotency_key before insert or update on acted_once
          for each row execute function keep_idempotency_key();
        update acted_once set until_ms = 253402300799999
        """,
    ),
  ]

  // The whole lab shares these.
  plain = tables.plain(["sample", "reading"])
}
