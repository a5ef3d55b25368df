# tomb_octree

A scanned interior, stored as one byte per occupied cube. SPEC.md says what it is for.
