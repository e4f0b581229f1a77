# Route Announcement Approver

An HTTP service where network customers ask to announce prefixes within the address blocks that
they've been lent, and operators approve them. SPEC.md describes it.
