// For tests of the reports that don't go through the server.
pub fn engineer() -> Viewer { Viewer { holder: :engineer } }

// For tests of the rule that stands behind this permission.
pub fn planner(serial: Str) -> Planner { Planner { serial } }
