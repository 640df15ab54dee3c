// For tests that change an airfield without a server.
pub fn signed_in() -> Electrician { Electrician {} }
