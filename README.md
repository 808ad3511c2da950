# Agency Fact Retractions

A portal that derives conclusions from the facts that agencies share, and withdraws exactly those
that lose their support. It speaks a line-based protocol over TCP.
