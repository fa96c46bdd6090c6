# Braille textbook checking

An HTTP service that takes braille textbooks through automatic comparison, touch proofreading and teacher approval. SPEC.md describes it, and NOTES.md has its rules.
