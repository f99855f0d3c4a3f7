# behind

Measures how far each reader of a rotated log is behind. See SPEC.md.
