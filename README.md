# refresh

Schedules sensor updates as late as their lifetimes allow. See SPEC.md.
