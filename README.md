# Support Staffing Trials

A TCP server that compares proposed support rosters against identical simulated callers.
