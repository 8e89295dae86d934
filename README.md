# Content filter broker

A broker that routes events by conditions on their fields. SPEC.md says what it's for.
