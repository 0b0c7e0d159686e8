# Mode-Line Timing Solver

An HTTP service on Postgres that fits porches and sync widths to a resolution and a refresh rate,
using the pixel clocks that a chip's divider table allows.
