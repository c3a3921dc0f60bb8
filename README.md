# runahead

An emulator that keeps executing provisionally while a load is stalled. SPEC.md says what it is for.
