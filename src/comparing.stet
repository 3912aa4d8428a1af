// Comparing each sealed report with the original, in the background.
