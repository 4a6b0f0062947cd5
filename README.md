# Public Service Translation Queue

An HTTP service that turns changed interface messages into translation jobs. SPEC.md describes it.
