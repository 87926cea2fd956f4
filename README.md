# Drought trial field layout

A command that randomizes plant varieties into watered and dry field blocks. SPEC.md describes it.
