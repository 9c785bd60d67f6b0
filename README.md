# Pay for Changed Shifts

An HTTP service on Postgres that compares posted schedules, later edits and clocked hours, and works out what kitchen workers are owed for short notice.
