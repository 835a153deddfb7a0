// The database no longer keeps these rules, since later migrations drop them. They're here only
// because a step that has landed can't be edited or removed.
import server/db
import server/db_rules

// `sample_is_only_decided_or_corrected` has replaced this.
pub const sample_is_only_decided: db.Step = db_rules.on_update(
  "sample_is_only_decided",
  "sample",
  """
    (new.id, new.code, new.analyte, new.analyte_moles, new.titrant_moles,
        new.required_replicates, new.spread_limit_percent)
      = (old.id, old.code, old.analyte, old.analyte_moles, old.titrant_moles,
        old.required_replicates, old.spread_limit_percent)
      and (new.decided_at = old.decided_at
        or (new.status, new.agreeing_replicates, new.reported_mol_per_l)
          is distinct from (old.status, old.agreeing_replicates, old.reported_mol_per_l))
    """,
)

// `decision_follows_from_runs` and `accepted_on_a_majority` have replaced this.
pub const decision_is_current: db.Step = db_rules.always(
  "decision_is_current",
  "sample",
  """
    exists (
      select from (
        select count(*) as included,
          count(*) filter (where replicate.is_near) as agreeing,
          sum(replicate.value) filter (where replicate.is_near) as total,
          min(replicate.value) filter (where replicate.is_near) as lowest,
          max(replicate.value) filter (where replicate.is_near) as highest
        from (
          select run.mol_per_l as value,
            100 * abs(run.mol_per_l * count(*) over () - sum(run.mol_per_l) over ())
              <= sample.spread_limit_percent * sum(run.mol_per_l) over () as is_near
          from run
          where run.sample_id = sample.id
            and run.exclusion_reason is null and run.mol_per_l is not null
        ) replicate
      ) pool
      where sample.agreeing_replicates = pool.agreeing
        and sample.status = case
          when pool.included < sample.required_replicates then 'too_few_replicates'
          when pool.agreeing >= sample.required_replicates
            and 100 * greatest(pool.highest * pool.agreeing - pool.total,
                pool.total - pool.lowest * pool.agreeing)
              <= sample.spread_limit_percent * pool.total then 'accepted'
          else 'disagreeing' end
        and sample.reported_mol_per_l is not distinct from case when sample.status = 'accepted'
          then div(2e9 * pool.total + pool.agreeing, 2 * pool.agreeing) * 1e-9 end)
    """,
)
