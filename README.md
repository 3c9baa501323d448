# thin-trace

Shrinks the execution trace of a real-time system. SPEC.md has the brief.
