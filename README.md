# Beach Water Advisories

An HTTP service that turns bacteria counts from beaches into swimming advisories. SPEC.md says what it's for, and NOTES.md has its rules.
