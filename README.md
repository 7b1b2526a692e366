# A Majority by Friday

A parliamentary game for a class, as an HTTP service. SPEC.md describes it.
