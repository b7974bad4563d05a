// Encodes a suggested hike as link-safe text within a length limit, and decodes it again.
