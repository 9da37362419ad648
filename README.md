# Driver duty assembly

An HTTP service in which schedulers cut bus schedules into duties, and drivers pick them by
seniority. SPEC.md describes it.
