# shelfmark
An ordered map from shelf marks to locations, built as an adaptive radix tree. SPEC.md describes it, and NOTES.md has its rules.
