# A Trail in a Link
Encodes a suggested hike as link-safe text within a length limit. SPEC.md says what it's for.
