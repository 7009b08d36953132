// screen_reader.mjs runs its steps in this worker, which may use the accessibility tree.
