# App Screen Path Explorer

An HTTP service that merges mobile sessions into branching paths before or after any screen.
