# patchcord

A miniature modular synthesizer for sound toys, as a Stet package. SPEC.md describes it, and NOTES.md
lists the rules that it keeps.
