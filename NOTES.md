# Notes

## Open questions
- **May a released chapter be corrected?** The spec doesn't say. Pupils already hold it, and a second copy would put its pages in two volumes, so it's frozen. There are no errata or second editions.
- **May a later chapter go out before an earlier one?** We assume not. A cleared chapter waits for those before it, so that the volumes follow the print book.
- **Who is "its transcriber" when several people work on a chapter?** Everyone who has ever changed one of its pages. None of them may proofread it or rule on its findings.
- **May a teacher approve a description that they transcribed?** The spec asks for a second person only in touch proofreading, so they may.
- **Is one account one person?** The service has to assume so. The coordinator makes accounts and resets passwords, and so could act as anyone.

## Rules that must always hold
1. Every print page is accounted for exactly once across the volumes. None is skipped, and none comes twice.
2. A cell sequence that's missing from the tables is always referred to a person.
3. No chapter is released without a touch proofreader other than its transcriber.
4. No chapter is released until a braille reader has accepted each of its findings, and a teacher of the subject has accepted each description of a diagram.
5. What pupils get is what was checked. A decision counts only for the text that the person read, and a released page never changes.
6. Every finding can be read aloud: it's plain sentences, with no braille patterns or symbols for a screen reader to skip.
