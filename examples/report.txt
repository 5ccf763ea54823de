Ana
  Gray: strip A on lines 10-14
    Reversed, as it was scanned backward (average difference 2.08, not 38.40).
    Step 3 is too light: lightness 60.80, target 55.
  Red tints: strip B on lines 15-19
    Step 2 is too dark: lightness 50.70, target 55.
    Step 2 is too dull: chroma 45.87, target 55.57.

Ben
  Gray: strip A on lines 20-24
    Left out, as it was repeated by strip A on lines 25-29.
  Gray: strip A on lines 25-29
    No step is too light, too dark or too dull.
  Red tints: strip B on lines 30-34
    Reversed, as it was scanned backward (average difference 0.85, not 27.49).
    No step is too light, too dark or too dull.
