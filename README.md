# Titration replicate acceptance

An HTTP service on Postgres for a quality-control lab. SPEC.md says what it's for.
