# layers
Merges layers of partial values, such as defaults and overrides, and records which layers contributed to each field. SPEC.md says what it's for.
