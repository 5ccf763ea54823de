# Notes

## Open questions
The brief gives no sample file and no numbers, so these are decisions for the owner to confirm.

- **Which files does the meter write?** Keyword lines, a declared column list and rows are taken to
  be CGATS.17 (IT8) text, with CIELAB values in LAB_L, LAB_A and LAB_B.
- **How does it mark strips and students?** By columns, keywords or patch names such as A1, as
  README.md lists. Rows with no such marks are never cut up by guessing.
- **What is "clearly better"?** Backward, the average color difference has to be at most two thirds
  of what it is as scanned, and at least 2 units less.
- **How far off is too far?** More than 3 units of lightness, or 5 of chroma, unless options say
  otherwise. The brief doesn't ask about a wrong hue or a step that's too vivid, so neither is told.
- **Which of two repeated scans counts?** The later one. An average would make up new digits.

## Rules that must always hold
1. My strip is reversed only when that fits clearly better.
2. If my strip was reversed or a scan was left out, I'm told.
3. Every measured value in the corrected file has the digits that the meter wrote.
4. A strip with the wrong number of patches is never stretched or trimmed to fit, and isn't graded.
5. A scan is left out only when a later scan of mine, with nearly the same readings, is kept.
6. I'm told that a step is too light, too dark or too dull exactly when it is.
7. The meter's file and the assignment are never overwritten.
