// For tests of the reports that don't go through the server.
pub fn engineer() -> Viewer { Viewer { holder: :engineer } }
