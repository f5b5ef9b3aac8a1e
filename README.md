# Threads Everyone Can Follow

An HTTP discussion service that gives each reader posts in forms that they can use. SPEC.md has the
brief, and NOTES.md the rules.
