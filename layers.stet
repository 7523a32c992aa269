// Merges layers of partial values, such as defaults and overrides, and records which layers
// contributed to each field.

pub module
