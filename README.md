# Minibus Survey Assignments

An HTTP service on Postgres for volunteers who map Accra's shared minibus routes. SPEC.md describes it.
