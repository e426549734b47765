# Sample aliquot custody

An HTTP service that tracks a lab's samples and their aliquots, and releases results only from valid
runs, after two reviews. SPEC.md is the brief, and NOTES.md has the rules.
