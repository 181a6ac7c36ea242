# partno

Decodes and builds furniture part numbers. SPEC.md says what it will do.
