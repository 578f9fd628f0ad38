# Trays Through the Sterilizer

A library, called from Go, that plans how surgical instrument trays circulate through washing,
assembly and sterilizing. SPEC.md says what it's for, and NOTES.md has its rules.
