# Planted Error Proofreading Trial

An HTTP service for anonymous trials of braille proofreaders. SPEC.md describes it.
