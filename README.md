# donors

Chooses which broken phones in a crate to strip, and which to repair with their parts.
