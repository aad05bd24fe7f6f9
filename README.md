# timber

Decides how closely to check timber deliveries. SPEC.md describes it.
